import ../atlas/atlas

type Step = send(Current) | aim(Input, Current?) | hint | undo | restart
type Steps = List<Step> where it.size <= 12

test "the advice and the preview are about the reef as it stands, after any steps" (steps: Steps) {
  var session = Session(Game(atlas.charts[2].puzzle))
  for step in steps {
    match step {
      :send(current) => _ = session.send(current)
      :aim(input, current) => session.aim(input, current)
      :hint => session.ask_for_hint()
      :undo => session.undo()
      :restart => session.restart()
    }

    reef = session.game.reef()
    if session.notice is some(:hint(hint)) { expect hint_for(session.game) == some(hint) }
    if session.notice is some(:wasted(current)) { expect reef.after(current) == reef }

    var foreseen = reef, played = copy session.game
    for larva in session.forecast() {
      if larva.fate == :settles {
        foreseen.rows[larva.to.row][larva.to.column] = :coral(larva.kind)
      }
    }

    if session.previewed() is some(current) { _ = played.play(current) }
    expect foreseen == played.reef()
  }
}
