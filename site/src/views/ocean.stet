// The canvas, which fills the window behind the controls, and the loop that draws on it.
import browser
import ../picture/layout { Area, Layout }
import ../picture/scene { Scene }
import ../picture/sprites { Sprites }
import ../play

pub view Ocean() {
  <canvas class="ocean" role="img" aria-label="The reef" on.mount={await animate(element)}></canvas>
}

fn animate(canvas: HTMLCanvasElement) {
  pen = canvas.get_context("2d") else return
  var sprites = Sprites()
  loop {
    now = await Window.next_frame()
    layout = measure(canvas) else continue
    density = sharpen(canvas, layout)
    pen.set_transform(density, 0, 0, density, 0, 0)
    sprites.fit(layout.tile * density)
    Scene { layout, reef: play.reef, marks: play.game.puzzle.marks, time: now / 1000.0 }.draw(
      pen,
      edit sprites,
    )
  }
}

// The page's styles decide where the board goes, and the reef is drawn behind it.
fn measure(canvas: HTMLCanvasElement) -> Layout? {
  whole = canvas.get_bounding_client_rect()
  part = (try document.query_selector(".board")).get_bounding_client_rect()
  board = Area {
    left: part.left - whole.left,
    top: part.top - whole.top,
    width: part.width,
    height: part.height,
  }

  Layout(whole.width, whole.height, board, play.reef.width(), play.reef.height())
}

// Matches the canvas to the screen, and returns how many of its pixels there are to a CSS pixel.
// More than two would cost more than it shows.
fn sharpen(canvas: HTMLCanvasElement, layout: Layout) -> F64 {
  density = min(window.device_pixel_ratio, 2.0)
  width = (layout.width * density).ceil().to_int_clamped(1, 16_000)
  height = (layout.height * density).ceil().to_int_clamped(1, 16_000)
  if canvas.width != width { canvas.width = width }
  if canvas.height != height { canvas.height = height }
  density
}
