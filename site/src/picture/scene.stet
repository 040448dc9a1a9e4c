// Puts the whole picture together, from back to front.
import browser
import math { tau }
import ../rules/grid { Spot }
import ../rules/larvae { Larva }
import ../rules/lookout { Flags }
import ../rules/puzzle { Mark }
import ./corals { root_depth }
import ./drifters { draw_flight, draw_specks }
import ./flags { draw_flags }
import ./forecast { draw_forecast }
import ./gauge { draw_gauge, draw_mark }
import ./layout { Layout }
import ./life { draw_fish, draw_garden, draw_turtle }
import ./motion { Motion, Sprout }
import ./paint { Pen, tone }
import ./sea { draw_sea }
import ./sprites { Sprites, variant_at }
import ./wall { draw_grass, draw_wall }

// `time` is in seconds, and stays at 0 for a still picture.
pub data Scene {
  layout: Layout,
  motion: read Motion,
  marks: [Mark],
  flags: read Flags,
  forecast: [Larva],
  time: F64,
}

pub fn Scene.draw(self, pen: Pen, edit sprites: Sprites) {
  reef = @motion.shown_reef()
  joy = @motion.joy()
  draw_sea(pen, @layout, @motion.health, @time)

  // The fish keep behind the outcrop until there's nothing left for them to distract from.
  draw_fish(pen, @layout, @motion.health, @time, 1.0)
  draw_wall(pen, @layout, reef)
  if joy > 0.0 { draw_fish(pen, @layout, @motion.health, @time, joy) }
  draw_grass(pen, @layout, @motion.health, @time)
  draw_garden(pen, @layout, edit sprites, joy, @time)

  for mark in @marks {
    draw_mark(pen, @layout, edit sprites, mark, mark.progress(reef))
  }

  draw_gauge(pen, @layout, @marks)
  for spot in reef.rocks() { @draw_tile(pen, edit sprites, spot) }
  draw_flags(pen, @layout, @flags)
  for flight in @motion.flights { draw_flight(pen, @layout, flight) }
  if @motion.flights.is_empty() { draw_forecast(pen, @layout, edit sprites, @forecast, @time) }

  if joy > 0.0 and @time > 0.0 { draw_turtle(pen, @layout, @motion.seconds_restored) }
  draw_specks(pen, @layout, @motion, @time)
}

fn Scene.draw_tile(self, pen: Pen, edit sprites: Sprites, spot: Spot) {
  center = @layout.center(spot)
  variant = variant_at(spot)
  size = @motion.sprouts.get(spot)?.size else 0.0
  pen.save()
  pen.translate(center.x, center.y)
  pen.scale(@layout.tile, @layout.tile)
  if @motion.sprouts.get(spot) is some(sprout) { sprites.stamp(pen, :rock(sprout.kind), variant) }
  if size < 0.5 {
    pen.global_alpha = 1.0 - 2.0 * size
    sprites.stamp(pen, :rock(none), variant)
    pen.global_alpha = 1
  }

  if @motion.sprouts.get(spot) is some(sprout) {
    if size < 1.0 { draw_ripple(pen, sprout) }
    @bend(pen, sprout, F64(spot.column) * 0.8 + F64(spot.row) * 0.5)
    sprites.stamp(pen, :coral(sprout.kind), variant)
  }

  pen.restore()
}

fn draw_ripple(pen: Pen, sprout: Sprout) {
  pen.line_width = 0.07 * (1.0 - sprout.size)
  pen.stroke_style = tone(sprout.kind, 78, alpha: 1.0 - sprout.size)
  pen.begin_path()
  pen.arc(0, 0, 0.2 + 0.5 * sprout.size.sqrt(), 0, tau)
  pen.stroke()
}

// Scales a coral about its root, and leans it with the swell and the current.
fn Scene.bend(self, pen: Pen, sprout: Sprout, phase: F64) {
  softness = if sprout.kind == :brain { 0.15 } else { 1.0 }
  lean = softness * (0.06 * (1.3 * @time + phase).sin() + 0.4 * @motion.flow.x)
  scale = spring(sprout.size)
  pen.translate(0, root_depth)
  pen.transform(scale, 0, -lean * scale, scale * (1.0 - 0.16 * softness * @motion.flow.y), 0, 0)
  pen.translate(0, -root_depth)
}

// Goes from 0 to 1, and overshoots a little on the way.
fn spring(part: F64) -> F64 {
  left = part - 1.0
  1.0 + left * left * (2.9 * left + 1.9)
}
