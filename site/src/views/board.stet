// The part of the page that the reef is drawn behind. Dragging across it shows what a current would
// do, and letting go sends it.
import ../play
import ../rules/grid { Current }

// A drag that's shorter than this many pixels is no swipe, so a player can go back and call it off.
const shortest_swipe = 24.0

data Press { pointer: Int, x: F64, y: F64 }

pub view Board() {
  var press: Press? = none

  fn begin(event: PointerEvent) {
    // A second finger is ignored. The same pointer may start over, in case a menu hid its release.
    if @press is some(held) and held.pointer != event.id { return }
    if event.button != 0 or event.ctrl { return }
    @press = Press { pointer: event.id, x: event.x, y: event.y }
  }

  fn swipe(event: PointerEvent) -> Current? {
    start = try @press
    current_along(event.x - start.x, event.y - start.y)
  }

  fn finish(event: PointerEvent, chosen: Current?) {
    if @press?.pointer != event.id { return }
    @press = none
    play.aim(:swipe, none)
    if chosen is some(current) { play.send(current) }
  }

  <div
    class="board"
    on.pointerdown={begin(event)}
    on.pointermove={if @press?.pointer == event.id { play.aim(:swipe, swipe(event)) }}
    on.pointerup={finish(event, swipe(event))}
    on.pointercancel={finish(event, none)}
  ></div>
}

fn current_along(across: F64, down: F64) -> Current? {
  if across.hypot(down) < shortest_swipe { return none }
  if across.abs() > down.abs() {
    return if across > 0.0 { :right } else { :left }
  }

  if down > 0.0 { :down } else { :up }
}

expect current_along(10.0, -10.0) is none
expect current_along(-30.0, 20.0) == some(:left) and current_along(30.0, -20.0) == some(:right)
expect current_along(20.0, -30.0) == some(:up) and current_along(-20.0, 30.0) == some(:down)
