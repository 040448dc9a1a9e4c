// The lookout's flags. Each is a pennant on a pole, so that its shape says as much as its color.
import browser
import ../rules/grid { Spot }
import ../rules/lookout { Flags }
import ./layout { Layout }
import ./paint { Pen, stroke_line }

// style.css gives the goals' flags this same color.
const flag_color = "#ff6a1a"

pub fn draw_flags(pen: Pen, layout: Layout, flags: Flags) {
  for rock in flags.rocks { draw_flag(pen, layout, rock) }

  // A mark's flag stands on the badge at the end of its row.
  for mark in flags.marks {
    draw_flag(pen, layout, Spot { column: layout.columns, row: mark.row })
  }
}

fn draw_flag(pen: Pen, layout: Layout, spot: Spot) {
  center = layout.center(spot)
  pen.save()
  pen.translate(center.x, center.y)
  pen.scale(layout.tile, layout.tile)
  pen.translate(-0.16, 0)
  pen.line_cap = :round
  pen.line_join = :round

  // A pale line inside a dark one shows on both the rocks and the water.
  for (color, width) in [("#08203a", 0.13), ("#ffffff", 0.045)] {
    pen.stroke_style = color
    pen.line_width = width
    stroke_line(pen, 0.0, 0.26, 0.0, -0.42)
    pen.begin_path()
    pen.move_to(0, -0.42)
    pen.line_to(0.52, -0.2)
    pen.line_to(0, 0.02)
    pen.fill_style = flag_color
    pen.fill()
    pen.stroke()
  }

  pen.restore()
}
