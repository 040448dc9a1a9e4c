// The life that comes back with the coral: fish as the reef recovers, and a garden along the seabed
// and a turtle once it's restored.
import browser
import ../rules/reef { Kind }
import ./corals { root_depth }
import ./layout { Layout }
import ./paint { Pen, fill_circle, fill_oval, mix, scatter, trace_blob }
import ./sprites { Sprites }

const school_count = 9
const fish_colors = ["#ffd45e", "#ff8f4d", "#7fe3ff", "#ff9ec4"]

// One school is always there, and each of the others waits until the reef is healthy enough.
pub fn draw_fish(pen: Pen, layout: Layout, health: F64, time: F64, opacity: F64) {
  for school in 0..school_count {
    presence = (health * F64(school_count) - F64(school) + 1.0).clamp(0.0, 1.0)
    if presence == 0.0 { break }
    pen.global_alpha = presence * opacity
    for fish in 0..3 + school % 4 { draw_swimmer(pen, layout, school, fish, time) }
  }

  pen.global_alpha = 1
}

fn draw_swimmer(pen: Pen, layout: Layout, school: Int, fish: Int, time: F64) {
  id = 10 * school + fish
  facing = if school % 2 == 0 { 1.0 } else { -1.0 }
  length = (layout.width / 70.0).clamp(9.0, 17.0) * mix(0.75, 1.2, scatter(school, 80))
  swum = facing * time * mix(1.4, 2.8, scatter(school, 81)) * length
  place = layout.width * (0.55 + 0.38 * F64(school)) + 2.2 * length * F64(fish)
  level = layout.board.top + 0.9 * layout.board.height * (0.618 * F64(school)).floor_mod(1.0)
  bob = 0.6 * length * (0.9 * time + F64(id)).sin()

  pen.save()
  pen.translate(
    (place + swum).floor_mod(layout.width + 80.0) - 40.0,
    level + 3.5 * length * scatter(id, 82) + bob,
  )
  pen.scale(facing * length, length)
  draw_body(pen, fish_colors[school % fish_colors.size], (7.0 * time + F64(id)).sin())
  pen.restore()
}

fn draw_body(pen: Pen, color: Str, flick: F64) {
  pen.fill_style = color
  fill_oval(pen, 0.0, 0.0, 0.72, 0.4)
  pen.begin_path()
  pen.move_to(-0.5, 0)
  pen.line_to(-1.15 + 0.12 * flick, -0.4)
  pen.quadratic_curve_to(-0.9, 0, -1.15 + 0.12 * flick, 0.4)
  pen.fill()
  pen.fill_style = "rgb(255 255 255 / 0.65)"
  fill_oval(pen, 0.08, 0.0, 0.1, 0.38)
  pen.fill_style = "#10233c"
  fill_circle(pen, 0.42, -0.08, 0.07)
}

// The garden opens outward from the middle as joy goes from 0 to 1.
pub fn draw_garden(pen: Pen, layout: Layout, edit sprites: Sprites, joy: F64, time: F64) {
  room = (1.2 * (layout.height - layout.grid.bottom())).clamp(0.5 * layout.tile, layout.tile)
  spacing = room * 0.42
  for plant in 0..=(layout.width / spacing).to_int_clamped(0, 200) {
    x = spacing * (F64(plant) + 0.6 * scatter(plant, 90))
    from_middle = (x / layout.width - 0.5).abs()
    grown = (3.0 * joy - 3.6 * from_middle).clamp(0.0, 1.0)
    if grown == 0.0 { continue }
    size = grown * room * mix(0.55, 0.95, scatter(plant, 91)) * (1.0 + 1.3 * from_middle)
    kind = Kind.all[(4.0 * scatter(plant, 92)).floor().to_int_clamped(0, 3)]
    pen.save()
    pen.translate(x, layout.height + 0.06 * size)
    pen.transform(size, 0, 0.06 * size * (time + F64(plant)).sin(), size, 0, 0)
    pen.translate(0, -root_depth)
    sprites.stamp(pen, :coral(kind), plant % 3)
    pen.restore()
  }
}

pub fn draw_turtle(pen: Pen, layout: Layout, seconds_swum: F64) {
  size = (layout.width / 22.0).clamp(30.0, 62.0)
  x = (seconds_swum * size * 1.9).floor_mod(layout.width * 2.5) - 2.0 * size
  stroke = (1.8 * seconds_swum).sin()
  pen.save()
  pen.translate(x, layout.grid.top + layout.grid.height * (0.45 - 0.6 * x / layout.width))
  pen.rotate(-0.16 + 0.04 * stroke)
  pen.scale(size, size)
  draw_flipper(pen, 0.5, 0.9, 1.0 - 0.5 * stroke, "#4d8f6b")
  draw_flipper(pen, -0.7, 0.55, 1.25 + 0.2 * stroke, "#6fb384")
  pen.fill_style = "#8fcf9b"
  fill_oval(pen, 0.9, 0.02, 0.3, 0.13)
  fill_oval(pen, 1.2, -0.04, 0.28, 0.2)
  pen.fill_style = "#10233c"
  fill_circle(pen, 1.3, -0.09, 0.04)
  draw_shell(pen)
  draw_flipper(pen, 0.55, 1.05, 0.7 + 0.55 * stroke, "#8fcf9b")
  pen.restore()
}

fn draw_shell(pen: Pen) {
  pen.fill_style = "#f0dfa8"
  fill_oval(pen, 0.0, 0.1, 0.86, 0.2)
  pen.fill_style = "#7a5a34"
  trace_blob(pen, [(-1.15, 0.14), (-0.5, -0.52), (0.5, -0.6), (1.05, 0.1), (0.0, 0.16)])
  pen.fill()
  pen.fill_style = "#b08648"
  for plate in -1..=1 {
    fill_oval(
      pen,
      0.46 * F64(plate),
      -0.2 + 0.06 * F64(plate.abs()),
      0.19,
      0.22 - 0.05 * F64(plate.abs()),
    )
  }
}

fn draw_flipper(pen: Pen, x: F64, length: F64, angle: F64, color: Str) {
  pen.save()
  pen.translate(x, 0.12)
  pen.rotate(angle)
  pen.fill_style = color
  trace_blob(pen, [(-0.14, -0.1), (0.16, -0.1), (0.26, 0.5 * length), (-0.14, 1.3 * length)])
  pen.fill()
  pen.restore()
}
