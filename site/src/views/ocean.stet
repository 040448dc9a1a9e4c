// The canvas, which fills the window behind the controls, and the loop that draws on it.
import browser
import ../picture/layout { Area, Layout }
import ../picture/motion { Motion }
import ../picture/scene { Scene }
import ../picture/sprites { Sprites }
import ../play
import ../rules/grid { Spot }
import ../rules/lookout { Flags }
import ../rules/puzzle { depth_of }
import ../rules/reef { Cell, Reef }

pub view Ocean() {
  <canvas
    class="ocean"
    role="img"
    aria-label={describe(play.reef, play.flags)}
    on.mount={await animate(element)}
  ></canvas>
}

// The picture in words, for a screen reader.
fn describe(reef: Reef, flags: Flags) -> Text {
  var words = "The reef, from left to right."
  for row, cells in reef.rows {
    names = List.filled_by(cells.size, column => {
      is_flagged = flags.rocks.has(Spot { column, row })
      name_of(cells[column]) + if is_flagged { " out of reach" } else { "" }
    })

    words.add(" At {depth_of(row)} m: {names.join(", ")}.")
  }

  for mark in flags.marks {
    words.add(" {mark.kind.label}'s mark at {depth_of(mark.row)} m is out of reach.")
  }

  words
}

fn name_of(cell: Cell) -> Text {
  match cell {
    :water => "water"
    :bare => "bare rock"
    :coral(kind) => kind.label.lower_ascii()
  }
}

fn animate(canvas: HTMLCanvasElement) {
  pen = canvas.get_context("2d") else return
  var sprites = Sprites(), motion = Motion(play.game), openings = play.openings
  var last_frame = await Window.next_frame()
  loop {
    now = await Window.next_frame()
    if openings != play.openings {
      openings = play.openings
      motion.open(play.game)
    }

    // For someone who asks for less motion, the sea stands still and each change is over at once.
    is_still = Window.matches_media("(prefers-reduced-motion: reduce)")
    motion.advance(play.game, if is_still { 60.0 } else { (now - last_frame) / 1000.0 })
    last_frame = now

    layout = measure(canvas) else continue
    density = sharpen(canvas, layout)
    pen.set_transform(density, 0, 0, density, 0, 0)
    sprites.fit(layout.tile * density)
    time = if is_still { 0.0 } else { now / 1000.0 }
    scene = Scene {
      layout,
      motion,
      marks: play.game.puzzle.marks,
      flags: play.flags,
      forecast: play.forecast,
      time,
    }

    scene.draw(pen, edit sprites)
  }
}

// The page's styles decide where the board goes, and the reef is drawn behind it.
fn measure(canvas: HTMLCanvasElement) -> Layout? {
  whole = canvas.get_bounding_client_rect()
  part = (try document.query_selector(".board")).get_bounding_client_rect()
  board = Area {
    left: part.left - whole.left,
    top: part.top - whole.top,
    width: part.width,
    height: part.height,
  }

  Layout(whole.width, whole.height, board, play.reef.width(), play.reef.height())
}

// Matches the canvas to the screen, and returns how many of its pixels there are to a CSS pixel.
// More than two would cost more than it shows.
fn sharpen(canvas: HTMLCanvasElement, layout: Layout) -> F64 {
  density = min(window.device_pixel_ratio, 2.0)
  width = (layout.width * density).ceil().to_int_clamped(1, 16_000)
  height = (layout.height * density).ceil().to_int_clamped(1, 16_000)
  if canvas.width != width { canvas.width = width }
  if canvas.height != height { canvas.height = height }
  density
}
