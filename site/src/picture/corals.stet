// The four kinds of coral, each drawn in a tile that's one unit wide and has its center at the
// origin. Their shapes differ as much as their colors, for players who can't tell those apart.
import browser
import math { pi }
import ../rules/reef { Kind }
import ./paint { Pen, fill_circle, fill_oval, mix, scatter, stroke_line, tone, vertical_fade }

// How far below the tile's center a coral is rooted.
pub const root_depth = 0.27

pub fn draw_coral(pen: Pen, kind: Kind, variant: Int) {
  pen.save()
  pen.translate(0, root_depth)
  pen.line_cap = :round
  pen.line_join = :round
  match kind {
    :brain => draw_brain(pen, variant)
    :staghorn => draw_staghorn(pen, variant)
    :fan => draw_fan(pen, variant)
    :pipe => draw_pipes(pen, variant)
  }

  pen.restore()
}

fn draw_brain(pen: Pen, variant: Int) {
  pen.fill_style =
    vertical_fade(pen, -0.58, 0.06, [tone(:brain, 72), tone(:brain, 56), tone(:brain, 40)])
  pen.begin_path()
  pen.ellipse(0, -0.1, 0.37, 0.46, 0, pi, 2.0 * pi)
  pen.ellipse(0, -0.1, 0.37, 0.15, 0, 0, pi)
  pen.fill()
  pen.clip()
  pen.line_width = 0.024
  pen.stroke_style = "rgb(150 70 8 / 0.75)"
  for ring in 0..5 { draw_groove(pen, ring, variant) }
}

// One of the winding valleys that arch over a brain coral.
fn draw_groove(pen: Pen, ring: Int, variant: Int) {
  phase = 6.0 * scatter(ring, 40 + variant)
  pen.begin_path()
  for step in 0..=80 {
    angle = mix(-0.4, pi + 0.4, F64(step) / 80.0)
    wiggle = (angle * F64(5 + 4 * ring) + phase).sin() + 0.4 * (angle * 7.0 - phase).sin()
    radius = 0.075 + 0.1 * F64(ring) + 0.023 * wiggle
    pen.line_to(0.76 * radius * angle.cos(), -0.02 - radius * angle.sin())
  }

  pen.stroke()
}

// A stretch of branch, which points `angle` radians clockwise from straight up.
data Twig { x: F64 = 0.0, y: F64 = 0.0, angle: F64, length: F64, seed: Int }

fn Twig.tip(self) -> (F64, F64) { (@x + @length * @angle.sin(), @y - @length * @angle.cos()) }

fn Twig.fork(self, spread: F64, shrink: F64) -> List<Twig> {
  (x, y) = @tip()
  List.filled_by(2, side => {
    seed = 2 * @seed + side
    turn = (if side == 0 { -spread } else { spread }) * mix(0.6, 1.4, scatter(seed, 50))
    length = @length * shrink * mix(0.85, 1.15, scatter(seed, 51))
    Twig { x, y, angle: @angle * 0.85 + turn, length, seed }
  })
}

fn stroke_twigs(pen: Pen, twigs: [Twig], width: F64, color: Str) {
  pen.line_width = width
  pen.stroke_style = color
  for twig in twigs {
    (x, y) = twig.tip()
    stroke_line(pen, twig.x, twig.y, x, y)
  }
}

fn draw_staghorn(pen: Pen, variant: Int) {
  var twigs = List.filled_by(3, i => {
    length = if i == 1 { 0.31 } else { 0.21 }
    Twig { angle: 0.8 * F64(i - 1), length, seed: 3 * variant + i + 9 }
  })

  for level in 0..3 {
    if level > 0 { twigs = twigs.flat_map(twig => twig.fork(0.38, 0.7)) }
    width = 0.095 - 0.018 * F64(level)
    stroke_twigs(pen, twigs, width, tone(:staghorn, 58 + 6 * level))
  }

  pen.fill_style = tone(:staghorn, 90)
  for twig in twigs {
    (x, y) = twig.tip()
    fill_circle(pen, x, y, 0.024)
  }
}

fn draw_fan(pen: Pen, variant: Int) {
  pen.fill_style =
    vertical_fade(pen, -0.72, 0.0, [tone(:fan, 72, alpha: 0.95), tone(:fan, 48, alpha: 0.9)])
  pen.begin_path()
  pen.move_to(0, -0.04)
  for step in 0..=60 {
    angle = mix(-0.45, pi + 0.45, F64(step) / 60.0)
    radius = 0.37 + 0.035 * (4.0 * angle + F64(variant)).sin().abs()
    pen.line_to(radius * angle.cos(), -0.35 - 0.92 * radius * angle.sin())
  }

  pen.fill()
  pen.save()
  pen.clip()
  var twigs = List.filled_by(5, i => {
    Twig { y: -0.06, angle: 0.5 * F64(i - 2), length: 0.24, seed: 5 * variant + i + 20 }
  })

  for level in 0..4 {
    if level > 0 { twigs = twigs.flat_map(twig => twig.fork(0.24, 0.78)) }
    stroke_twigs(pen, twigs, 0.026 - 0.006 * F64(level), tone(:fan, 88, alpha: 0.85))
  }

  pen.restore()
  stroke_twigs(pen, [Twig { y: 0.02, angle: 0.0, length: 0.12, seed: 0 }], 0.05, tone(:fan, 84))
}

// Where each tube stands and how tall it is, from back to front.
const tubes = [(-0.1, 0.66), (0.12, 0.57), (-0.24, 0.42), (0.25, 0.36), (0.0, 0.3)]

fn draw_pipes(pen: Pen, variant: Int) {
  for i, (across, tallest) in tubes {
    x = if variant % 2 == 0 { across } else { -across }
    height = tallest * mix(0.88, 1.04, scatter(i, 60 + variant))
    pen.save()
    pen.translate(0.7 * x, 0.006 * F64(i))
    pen.rotate(0.9 * x)
    draw_tube(pen, height)
    pen.restore()
  }
}

fn draw_tube(pen: Pen, height: F64) {
  pen.fill_style = vertical_fade(pen, -height, 0.0, [tone(:pipe, 62), tone(:pipe, 30)])
  pen.begin_path()
  pen.move_to(-0.085, -height)
  pen.line_to(0.085, -height)
  pen.ellipse(0, 0, 0.06, 0.035, 0, 0, pi)
  pen.fill()
  pen.fill_style = tone(:pipe, 84)
  fill_oval(pen, 0.0, -height, 0.088, 0.05)
  pen.fill_style = tone(:pipe, 18)
  fill_oval(pen, 0.0, -height, 0.058, 0.028)
}
