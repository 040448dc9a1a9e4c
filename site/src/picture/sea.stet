// The water behind the reef. It starts out gray, and clears as the reef's health goes from 0 to 1.
import browser
import ./layout { Layout }
import ./paint { Pen, mix, scatter, vertical_fade }

pub fn draw_sea(pen: Pen, layout: Layout, health: F64, time: F64) {
  saturation = mix(46.0, 92.0, health)
  pen.fill_style = vertical_fade(pen, 0.0, layout.height, [
    "hsl(188 {saturation}% 30%)",
    "hsl(202 {saturation}% {mix(25.0, 31.0, health)}%)",
    "hsl(218 {saturation}% {mix(15.0, 21.0, health)}%)",
  ])
  pen.fill_rect(0, 0, layout.width, layout.height)

  draw_sunbeams(pen, layout, health, time)
  draw_ridge(pen, layout, 0.66, 1)
  draw_ridge(pen, layout, 0.8, 2)
}

fn draw_sunbeams(pen: Pen, layout: Layout, health: F64, time: F64) {
  length = layout.height * 0.85
  glow = ["rgb(225 255 245 / {mix(0.07, 0.13, health)})", "rgb(225 255 245 / 0)"]
  pen.fill_style = vertical_fade(pen, 0.0, length, glow)
  for beam in 0..9 {
    sway = (time * 0.25 + F64(beam) * 1.7).sin()
    x = layout.width * (F64(beam) + scatter(beam, 1)) / 8.0 + 24.0 * sway
    width = layout.width * mix(0.012, 0.05, scatter(beam, 2))
    slant = (x - layout.width * 0.8) * 0.3
    pen.begin_path()
    pen.move_to(x, 0)
    pen.line_to(x + width, 0)
    pen.line_to(x + slant + width * (2.6 + sway * 0.6), length)
    pen.line_to(x + slant, length)
    pen.fill()
  }
}

// A far-off line of reef, at this share of the way down the canvas.
fn draw_ridge(pen: Pen, layout: Layout, level: F64, salt: Int) {
  step = 70.0
  ridge = Ridge { level: layout.height * level, swell: layout.height * 0.07, salt }
  pen.fill_style = "rgb(4 24 52 / 0.2)"
  pen.begin_path()
  pen.move_to(-step, layout.height)
  for i in 0..=(layout.width / step).to_int_clamped(0, 200) + 2 {
    x = F64(i - 1) * step
    between = (ridge.y(i) + ridge.y(i + 1)) / 2.0
    pen.quadratic_curve_to(x, ridge.y(i), x + step / 2.0, between)
  }

  pen.line_to(layout.width + step, layout.height)
  pen.fill()
}

data Ridge { level: F64, swell: F64, salt: Int }

fn Ridge.y(self, i: Int) -> F64 {
  @level + @swell * ((F64(i) * 0.45 + F64(@salt) * 2.0).sin() + 0.8 * scatter(i, @salt))
}
