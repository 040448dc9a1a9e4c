// What the player has to do on this reef, and how far they've got.
import browser
import icons { Icon }
import ../picture/corals { draw_coral }
import ../play
import ../rules/puzzle { Mark, depth_of }
import ../rules/reef { Kind }

pub view Goals() {
  live covered = play.reef.coral_count()
  live rocks = @covered + play.reef.bare_count()

  <ul class="goals" aria-label="Goals">
    for mark in play.game.puzzle.marks key mark.kind { <MarkGoal mark={mark}/> }
    <li class="cover">
      <span class="name">"Rocks covered"</span>
      <progress aria-label="Rocks covered" max={@rocks} value={@covered}></progress>
      <strong>"{@covered} of {@rocks}"</strong>
    </li>
  </ul>
}

view MarkGoal(mark: Mark) {
  live progress = mark.progress(play.reef)
  live is_flagged = play.flags.marks.has(mark)

  <li class="goal {mark.kind.name} {@progress.name}" class.flagged={@is_flagged}>
    <CoralIcon kind={mark.kind}/>
    <span class="name">{mark.kind.label}</span>
    <small>"range {mark.kind.range}"</small>
    <strong>
      "to {depth_of(mark.row)} m"
      match @progress {
        :open if @is_flagged => <Icon name={icons.flag_triangle_right}/>
        :open => <Icon name={icons.circle_dashed}/>
        :reached => <Icon name={icons.circle_check}/>
        :missed => <Icon name={icons.circle_x}/>
      }
    </strong>
    if @progress != :open { <span class="sr-only">{@progress.name}</span> }
    if @is_flagged { <span class="sr-only">"out of reach"</span> }
  </li>
}

pub view CoralIcon(kind: Kind) {
  <canvas
    class="coral-icon"
    width="96"
    height="96"
    aria-hidden="true"
    key={kind}
    on.mount={keep_drawn(element, kind)}
  ></canvas>
}

// When the browser's graphics are reset, a canvas comes back blank.
fn keep_drawn(canvas: HTMLCanvasElement, kind: Kind) {
  draw_icon(canvas, kind)
  canvas.on_contextrestored(_ => draw_icon(canvas, kind))
}

fn draw_icon(canvas: HTMLCanvasElement, kind: Kind) {
  pen = canvas.get_context("2d") else return
  pen.set_transform(104, 0, 0, 104, 48, 56)
  draw_coral(pen, kind, 0)
}
