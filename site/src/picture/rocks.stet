// A boulder, drawn in a tile that's one unit wide and has its center at the origin.
import browser
import math { tau }
import ../rules/reef { Kind }
import ./paint { Pen, fill_oval, mix, scatter, tone, trace_blob, vertical_fade }

// A bare rock is bone white. A settled one is dark and low, so that its coral stands out.
pub fn draw_rock(pen: Pen, settler: Kind?, variant: Int) {
  pen.fill_style = "rgb(0 5 16 / 0.4)"
  fill_oval(pen, 0.0, 0.34, 0.4, 0.11)

  var shades: List<Text> = ["#f6f3ea", "#cfd3d2", "#7f909d"]
  if settler is some(kind) {
    shades = [tone(kind, 44), "#3b4d68", "#1d2c46"]
    pen.translate(0, 0.2)
    pen.scale(1, 0.52)
  }

  pen.fill_style = vertical_fade(pen, -0.3, 0.42, shades)
  trace_blob(pen, List.filled_by(9, corner => corner_of(corner, variant)))
  pen.fill()
  draw_pores(pen, variant)
}

fn corner_of(corner: Int, variant: Int) -> (F64, F64) {
  angle = tau * (F64(corner) + scatter(variant, 20)) / 9.0
  radius = mix(0.88, 1.1, scatter(corner, 21 + variant))
  (0.42 * radius * angle.cos(), min(0.37, 0.08 + 0.37 * radius * angle.sin()))
}

// The cups that the old polyps left behind.
fn draw_pores(pen: Pen, variant: Int) {
  for pore in 0..11 {
    // Turning by the golden angle spreads them evenly.
    angle = 2.4 * F64(pore + 3 * variant)
    reach = ((F64(pore) + 0.5) / 11.0).sqrt()
    (x, y) = (0.29 * reach * angle.cos(), 0.07 + 0.22 * reach * angle.sin())
    radius = mix(0.014, 0.036, scatter(pore, 30 + variant))
    pen.fill_style = "rgb(255 255 255 / 0.3)"
    fill_oval(pen, x, y + 0.009, radius, radius * 0.85)
    pen.fill_style = "rgb(60 80 100 / 0.4)"
    fill_oval(pen, x, y, radius, radius * 0.85)
  }
}
