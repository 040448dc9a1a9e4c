// Puts the whole picture together, from back to front.
import browser
import ../rules/puzzle { Puzzle }
import ./layout { Layout }
import ./paint { Pen }
import ./rocks { draw_rock }
import ./sea { draw_sea }
import ./wall { draw_grass, draw_wall }

pub fn draw_scene(pen: Pen, layout: Layout, puzzle: Puzzle, time: F64) {
  draw_sea(pen, layout, 0.0, time)
  draw_wall(pen, layout, puzzle.start)
  for spot in puzzle.start.rocks() {
    center = layout.center(spot)
    pen.save()
    pen.translate(center.x, center.y)
    pen.scale(layout.tile, layout.tile)
    draw_rock(pen, none, spot.column + 3 * spot.row)
    pen.restore()
  }

  draw_grass(pen, layout, 0.0, time)
}
