// Puts the whole picture together, from back to front.
import browser
import ../rules/grid { Spot }
import ../rules/puzzle { Mark }
import ../rules/reef { Reef }
import ./gauge { draw_gauge, draw_mark }
import ./layout { Layout }
import ./paint { Pen }
import ./sea { draw_sea }
import ./sprites { Sprites, variant_at }
import ./wall { draw_grass, draw_wall }

pub data Scene { layout: Layout, reef: Reef, marks: [Mark], time: F64 }

pub fn Scene.draw(self, pen: Pen, edit sprites: Sprites) {
  draw_sea(pen, @layout, 0.0, @time)
  draw_wall(pen, @layout, @reef)
  draw_grass(pen, @layout, 0.0, @time)
  for mark in @marks {
    draw_mark(pen, @layout, edit sprites, mark, mark.progress(@reef))
  }

  draw_gauge(pen, @layout, @marks)
  for spot in @reef.rocks() { @draw_tile(pen, edit sprites, spot) }
}

fn Scene.draw_tile(self, pen: Pen, edit sprites: Sprites, spot: Spot) {
  center = @layout.center(spot)
  pen.save()
  pen.translate(center.x, center.y)
  pen.scale(@layout.tile, @layout.tile)
  if @reef.at(spot) is :coral(kind) {
    sprites.stamp(pen, :rock(kind), variant_at(spot))
    sprites.stamp(pen, :coral(kind), variant_at(spot))
  } else {
    sprites.stamp(pen, :rock(none), variant_at(spot))
  }

  pen.restore()
}
