// The dark outcrop that the rocks are set in, and the sea grass at its foot.
import browser
import math { pi }
import ../rules/grid { Spot }
import ../rules/reef { Reef }
import ./layout { Layout }
import ./paint { Pen, fill_circle, fill_oval, mix, scatter, trace_blob, vertical_fade }

pub fn draw_wall(pen: Pen, layout: Layout, reef: Reef) {
  pen.save()
  trace_blob(pen, outline(layout))
  shades: List<Text> = ["rgb(10 58 86 / 0.72)", "rgb(8 38 70 / 0.8)", "rgb(6 22 48 / 0.9)"]
  pen.fill_style = vertical_fade(pen, layout.grid.top - layout.tile, layout.height, shades)
  pen.fill()
  pen.line_width = 3
  rim: List<Text> = ["rgb(170 235 235 / 0.3)", "rgb(170 235 235 / 0)"]
  pen.stroke_style = vertical_fade(pen, layout.grid.top - layout.tile, layout.grid.bottom(), rim)
  pen.stroke()
  pen.clip()
  draw_mottling(pen, layout)
  pen.restore()
  draw_gaps(pen, layout, reef)
}

// Goes up the left side, over the top and down the right side, and widens toward the seabed.
fn outline(layout: Layout) -> List<(F64, F64)> {
  (grid, tile) = (layout.grid, layout.tile)
  var corners = flank(layout, grid.left, -1.0).reversed()
  for i in 0..=2 * layout.columns {
    across = F64(i) / F64(2 * layout.columns)
    rise = 0.05 + 0.35 * (pi * across).sin() + 0.22 * scatter(i, 3)
    corners.push((grid.left + across * grid.width, grid.top - tile * rise))
  }

  corners + flank(layout, grid.right(), 1.0)
}

fn flank(layout: Layout, edge: F64, outward: F64) -> List<(F64, F64)> {
  steps = 12
  List.filled_by(steps + 3, i => {
    down = F64(i) / F64(steps)
    bump = 0.4 * scatter(i, if outward > 0.0 { 4 } else { 5 })
    reach = layout.tile * (0.55 + bump + 0.6 * down.sqrt()) + layout.width * 0.13 * down.powi(4)
    (edge + outward * reach, mix(layout.grid.top, layout.height, down))
  })
}

fn draw_mottling(pen: Pen, layout: Layout) {
  for i in 0..110 {
    x = mix(
      layout.grid.left - 2.0 * layout.tile,
      layout.grid.right() + 2.0 * layout.tile,
      scatter(i, 6),
    )
    y = mix(layout.grid.top - layout.tile, layout.height, scatter(i, 7))
    radius = layout.tile * mix(0.08, 0.45, scatter(i, 8))
    pen.fill_style = if i % 3 == 0 { "rgb(120 200 220 / 0.03)" } else { "rgb(0 6 20 / 0.1)" }
    fill_oval(pen, x, y, radius * 1.5, radius * 0.7)
  }
}

// A dot in each empty space lets a player count how far a larva has to drift.
fn draw_gaps(pen: Pen, layout: Layout, reef: Reef) {
  pen.fill_style = "rgb(170 220 235 / 0.28)"
  for row in 0..layout.rows {
    for column in 0..layout.columns {
      spot = Spot { column, row }
      if reef.at(spot) != :water { continue }
      center = layout.center(spot)
      fill_circle(pen, center.x, center.y, max(1.5, layout.tile * 0.03))
    }
  }
}

pub fn draw_grass(pen: Pen, layout: Layout, health: F64, time: F64) {
  for blade in 0..(layout.width / 13.0).to_int_clamped(0, 300) {
    x = layout.width * scatter(blade / 5, 9) + 36.0 * scatter(blade, 10)

    // The grass is short under the reef, so that it hides nothing.
    is_clear =
      x < layout.grid.left - 1.6 * layout.tile or x > layout.grid.right() + 1.6 * layout.tile
    tallest = layout.height * (if is_clear { mix(0.16, 0.3, health) } else { 0.055 })
    height = tallest * mix(0.35, 1.0, scatter(blade, 11))
    lean = height * (0.16 * (time * 0.7 + x * 0.01).sin() + 0.4 * (scatter(blade, 12) - 0.5))
    pen.fill_style = "hsl(168 {mix(28.0, 66.0, health)}% {mix(13.0, 27.0, scatter(blade, 13))}%)"
    pen.begin_path()
    pen.move_to(x - 4.0, layout.height)
    pen.quadratic_curve_to(x - 8.0, layout.height - height * 0.6, x + lean, layout.height - height)
    pen.quadratic_curve_to(x + 4.0, layout.height - height * 0.6, x + 4.0, layout.height)
    pen.fill()
  }
}
