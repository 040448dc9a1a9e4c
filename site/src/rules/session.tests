import ../atlas/atlas
import ./helpers { Attempt, sent_on }

type Tide = Int where -1 <= it <= 4
type Step = send(Current) | aim(Input, Current?) | hint | undo | restart | press(Tide) | drop_pick
type Steps = List<Step> where it.size <= 12

fn perform(edit session: Session, step: Step) {
  match step {
    :send(current) => _ = session.send(current)
    :aim(input, current) => session.aim(input, current)
    :hint => session.ask_for_hint()
    :undo => session.undo()
    :restart => session.restart()
    :press(tide) => _ = session.press_tide(tide)
    :drop_pick => session.drop_pick()
  }
}

test "the advice and the preview are about the reef as it stands, after any steps" (steps: Steps) {
  var session = Session(Game(atlas.charts[2].puzzle))
  for step in steps {
    perform(edit session, step)
    reef = session.game.reef()
    if session.notice is some(:hint(hint)) { expect hint_for(session.game) == some(hint) }
    if session.notice is some(:wasted(current)) { expect reef.after(current) == reef }

    var foreseen = reef, played = copy session.game
    for larva in session.forecast() {
      if larva.fate == :settles {
        foreseen.rows[larva.to.row][larva.to.column] = :coral(larva.kind)
      }
    }

    if session.previewed() is some(current) { _ = played.play(current) }
    expect foreseen == played.reef()
  }
}

test "a pick lasts until it's moved or dropped or the game changes, after any steps" (
  steps: Steps,
) {
  var session = Session(Game.resume(atlas.charts[3].puzzle, [:up, :left, :up]))
  var picked: Int? = none
  for step in steps {
    before = copy session
    perform(edit session, step)
    if step is :press(tide) {
      is_spent = before.game.moves.get(tide) is not none
      if picked == tide {
        expect session.game.moves.size < before.game.moves.size
      } else {
        if is_spent { picked = tide }
        expect session == Session { ..before, picked }
      }
    }

    if step == :drop_pick or session.game != before.game { picked = none }
    expect session.picked == picked
  }
}

test "a second press takes the tide out, and clears the hint and the previews" {
  var session = Session(Game.resume(atlas.charts[3].puzzle, [:up, :left, :up]))
  session.ask_for_hint()
  session.aim(:shift, :right)
  expect not session.press_tide(0) and session.notice is not none and session.previewed() == :right
  expect session.press_tide(0)
  expect session == Session(Game.resume(session.game.puzzle, [:left, :up]))
}

test "taking out any tide of any game leaves just the tides that showed as staying" (
  chart: u8,
  currents: Attempt,
) {
  game = sent_on(atlas.charts[Int(chart) % atlas.charts.size].puzzle, currents)
  for tide in 0..game.moves.size {
    var session = Session(game), promised = List<Current>()
    _ = session.press_tide(tide)
    for index, sign in session.signs() {
      if sign == :stays { promised.push(game.moves[index]) }
    }

    expect session.press_tide(tide) and session.game.moves == promised
    expect session.signs().all(sign => sign == :stays)
  }
}
