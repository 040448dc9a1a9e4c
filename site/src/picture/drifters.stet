// The small things that a current carries: larvae, and the specks that show which way it runs.
import browser
import math { pi }
import ../rules/larvae { Larva }
import ./layout { Layout, Point }
import ./motion { Flight, Motion }
import ./paint { Pen, fill_circle, mix, scatter, stroke_line, tone }

// A larva's path bows more on a longer trip, so that those in one row don't hide each other.
pub fn path_of(larva: Larva, layout: Layout, progress: F64) -> Point {
  (from, to) = (layout.center(larva.from), layout.center(larva.to))
  bow = layout.tile * (0.04 + 0.11 * F64(larva.distance)) * (pi * progress).sin()
  (x, y) = (mix(from.x, to.x, progress), mix(from.y, to.y, progress))
  if larva.from.row == larva.to.row { Point { x, y: y - bow } } else { Point { x: x + bow, y } }
}

pub fn draw_flight(pen: Pen, layout: Layout, flight: Flight) {
  larva = flight.larva
  progress = flight.progress()
  strength = if larva.fate == :settles { 1.0 } else { 0.7 * min(1.0, 2.5 * (1.0 - progress)) }
  for behind in reverse 0..8 {
    at = path_of(larva, layout, max(0.0, progress - 0.06 * F64(behind) / F64(larva.distance)))
    fade = 1.0 - F64(behind) / 8.0
    pen.fill_style = tone(larva.kind, 70, alpha: 0.5 * strength * fade)
    fill_circle(pen, at.x, at.y, layout.tile * 0.12 * fade)
  }

  head = path_of(larva, layout, progress)
  pen.fill_style = tone(larva.kind, 93, alpha: strength)
  fill_circle(pen, head.x, head.y, layout.tile * 0.065)
}

// A speck is a dot in still water, and stretches to a streak in a current.
pub fn draw_specks(pen: Pen, layout: Layout, motion: Motion, time: F64) {
  pen.line_cap = :round
  for speck in 0..90 {
    nearness = mix(0.3, 1.0, scatter(speck, 70))
    wander = Point { x: 14.0 * (0.3 * time + F64(speck)).sin(), y: -7.0 * time * nearness }
    moved = wander.plus(motion.drift, 700.0 * nearness)
    x = (layout.width * scatter(speck, 71) + moved.x).floor_mod(layout.width)
    y = (layout.height * scatter(speck, 72) + moved.y).floor_mod(layout.height)
    tail = Point { x: x + 0.1, y }.plus(motion.flow, -90.0 * nearness)
    pen.line_width = 2.8 * nearness
    pen.stroke_style = "rgb(215 245 255 / {0.34 * nearness})"
    stroke_line(pen, x, y, tail.x, tail.y)
  }
}
