// The depth gauge down the left of the reef, and each kind's mark across it.
import browser
import math { tau }
import ../rules/grid { Spot }
import ../rules/puzzle { Mark, Progress, depth_of }
import ./layout { Layout }
import ./paint { Pen, fill_circle, stroke_line, tone, vertical_fade }
import ./sprites { Sprites }

const dark_ink = "#08203a"

pub fn draw_gauge(pen: Pen, layout: Layout, marks: [Mark]) {
  size = (layout.tile * 0.2).clamp(10.0, 17.0)
  x = layout.grid.left - layout.tile * 0.48
  pen.text_align = :center
  pen.text_baseline = :middle
  pen.font = "600 {size}px system-ui, sans-serif"
  for row in 0..layout.rows {
    y = layout.center(Spot { column: 0, row }).y
    pen.fill_style = "rgb(190 225 238 / 0.7)"
    if marks.first_where(mark => mark.row == row) is some(mark) {
      pen.fill_style = tone(mark.kind, 70)
      pen.begin_path()
      pen.round_rect(x - 1.45 * size, y - 0.85 * size, 2.9 * size, 1.7 * size, size)
      pen.fill()
      pen.fill_style = dark_ink
    }

    pen.fill_text("{depth_of(row)} m", x, y + 0.05 * size)
  }
}

// A badge that shows the kind, and a glowing line along its row until it has been reached.
pub fn draw_mark(pen: Pen, layout: Layout, edit sprites: Sprites, mark: Mark, progress: Progress) {
  start = layout.center(Spot { column: -1, row: mark.row })
  length = F64(layout.columns + 1)
  pen.save()
  pen.translate(start.x, start.y)
  pen.scale(layout.tile, layout.tile)
  pen.line_width = 0.026
  pen.stroke_style = tone(mark.kind, 72, alpha: 0.85)
  if progress != :reached { draw_line(pen, mark, length) }
  pen.translate(length, 0)
  draw_badge(pen, edit sprites, mark, progress)
  pen.restore()
}

fn draw_line(pen: Pen, mark: Mark, length: F64) {
  clear = tone(mark.kind, 62, alpha: 0.0)
  pen.fill_style = vertical_fade(pen, -0.5, 0.5, [clear, tone(mark.kind, 62, alpha: 0.24), clear])
  pen.begin_path()
  pen.round_rect(0, -0.5, length + 0.2, 1, 0.5)
  pen.fill()
  pen.set_line_dash([0.09, 0.07])
  stroke_line(pen, 0.0, 0.0, length, 0.0)
  pen.set_line_dash(List<F64>())
}

fn draw_badge(pen: Pen, edit sprites: Sprites, mark: Mark, progress: Progress) {
  pen.fill_style = dark_ink
  fill_circle(pen, 0.0, 0.0, 0.33)
  pen.begin_path()
  pen.arc(0, 0, 0.33, 0, tau)
  pen.stroke()
  pen.save()
  pen.translate(0, 0.04)
  pen.scale(0.56, 0.56)
  pen.global_alpha = if progress == :missed { 0.4 } else { 1.0 }
  sprites.stamp(pen, :coral(mark.kind), 0)
  pen.restore()
  if progress != :open { draw_verdict(pen, progress == :reached) }
}

// A tick or a cross, on the corner of a badge.
fn draw_verdict(pen: Pen, is_reached: Bool) {
  pen.translate(0.24, 0.24)
  pen.scale(0.8, 0.8)
  pen.fill_style = if is_reached { "#ffffff" } else { "#e5383b" }
  fill_circle(pen, 0.0, 0.0, 0.16)
  pen.line_cap = :round
  pen.line_width = 0.045
  pen.stroke_style = if is_reached { dark_ink } else { "#ffffff" }
  if is_reached {
    stroke_line(pen, -0.07, 0.005, -0.02, 0.06)
    stroke_line(pen, -0.02, 0.06, 0.07, -0.055)
  } else {
    stroke_line(pen, -0.06, -0.06, 0.06, 0.06)
    stroke_line(pen, -0.06, 0.06, 0.06, -0.06)
  }
}
