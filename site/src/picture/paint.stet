// Colors and small helpers that all of the drawings share.
import browser
import math { tau }
import ../rules/reef { Kind }

pub type Pen = CanvasRenderingContext2D

// styles/stage.css gives the kinds these same hues.
table hue_of(kind: Kind) -> Int {
  :brain    => 42
  :staghorn => 352
  :fan      => 280
  :pipe     => 148
}

pub fn tone(kind: Kind, lightness: Int, alpha: F64 = 1.0) -> Text {
  saturation = if kind == :pipe { 68 } else { 92 }
  "hsl({hue_of(kind)} {saturation}% {lightness}% / {alpha})"
}

pub fn mix(from: F64, to: F64, part: F64) -> F64 { from + (to - from) * part }

// A number from 0 to 1 that looks random, but is the same in every frame for the same arguments.
pub fn scatter(index: Int, salt: Int) -> F64 {
  ((F64(index) * 127.1 + F64(salt) * 311.7).sin() * 43758.5453).floor_mod(1.0)
}

pub fn fill_circle(pen: Pen, x: F64, y: F64, radius: F64) { fill_oval(pen, x, y, radius, radius) }

pub fn fill_oval(pen: Pen, x: F64, y: F64, radius_x: F64, radius_y: F64) {
  pen.begin_path()
  pen.ellipse(x, y, radius_x, radius_y, 0, 0, tau)
  pen.fill()
}

pub fn stroke_line(pen: Pen, from_x: F64, from_y: F64, to_x: F64, to_y: F64) {
  pen.begin_path()
  pen.move_to(from_x, from_y)
  pen.line_to(to_x, to_y)
  pen.stroke()
}

// Makes a rounded, closed path that passes near each of the corners.
pub fn trace_blob(pen: Pen, corners: [(F64, F64)]) {
  (last_x, last_y) = corners[corners.size - 1]
  pen.begin_path()
  pen.move_to((last_x + corners[0].0) / 2.0, (last_y + corners[0].1) / 2.0)
  for i, (x, y) in corners {
    (next_x, next_y) = corners[(i + 1) % corners.size]
    pen.quadratic_curve_to(x, y, (x + next_x) / 2.0, (y + next_y) / 2.0)
  }
}

pub fn vertical_fade(pen: Pen, top: F64, bottom: F64, colors: [Text]) -> CanvasGradient {
  fade = pen.create_linear_gradient(0, top, 0, bottom)
  for i, color in colors { fade.add_color_stop(F64(i) / F64(colors.size - 1), color) }
  fade
}
