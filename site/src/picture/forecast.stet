// What a current would do: a trail from each coral to its rock, and a bud where one would settle.
import browser
import ../rules/larvae { Larva }
import ./drifters { path_of }
import ./layout { Layout }
import ./paint { Pen, fill_circle, tone }
import ./sprites { Sprites, variant_at }

pub fn draw_forecast(pen: Pen, layout: Layout, edit sprites: Sprites, larvae: [Larva], time: F64) {
  for larva in larvae {
    if larva.fate == :settles { draw_bud(pen, layout, edit sprites, larva) }
  }

  for larva in larvae {
    if larva.fate == :settles or loses_to_another_kind(larva, larvae) {
      draw_trail(pen, layout, larva, time)
    }
  }
}

// A race between larvae of one kind changes nothing, so it would only be clutter.
fn loses_to_another_kind(larva: Larva, larvae: [Larva]) -> Bool {
  larva.fate == :outraced
    and larvae.any(
      rival => rival.fate == :settles and rival.to == larva.to and rival.kind != larva.kind
    )
}

fn draw_bud(pen: Pen, layout: Layout, edit sprites: Sprites, larva: Larva) {
  center = layout.center(larva.to)
  pen.save()
  pen.translate(center.x, center.y + 0.07 * layout.tile)
  pen.scale(layout.tile, layout.tile)
  pen.fill_style = tone(larva.kind, 70)
  fill_circle(pen, 0.0, 0.0, 0.27)
  pen.fill_style = tone(larva.kind, 14)
  fill_circle(pen, 0.0, 0.0, 0.235)
  pen.translate(0, 0.025)
  pen.scale(0.44, 0.44)
  sprites.stamp(pen, :coral(larva.kind), variant_at(larva.to))
  pen.restore()
}

// Beads that creep downstream. They're faint for a larva that would lose its race.
fn draw_trail(pen: Pen, layout: Layout, larva: Larva, time: F64) {
  is_winner = larva.fate == :settles
  radius = layout.tile * (if is_winner { 0.042 } else { 0.026 })
  beads = 6 * larva.distance
  for bead in 1..beads - 2 {
    at = path_of(larva, layout, (F64(bead) + (2.0 * time).floor_mod(1.0)) / F64(beads))
    pen.fill_style = "rgb(5 20 40 / 0.75)"
    fill_circle(pen, at.x, at.y, 1.5 * radius)
    pen.fill_style = tone(larva.kind, 82, alpha: if is_winner { 1.0 } else { 0.55 })
    fill_circle(pen, at.x, at.y, radius)
  }
}
