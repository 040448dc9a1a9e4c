// What the page says during a game, and once it's over.
import ../opening
import ../play
import ../rules/puzzle { depth_of }
import ../rules/session { Notice }

pub view Advice() {
  <p class="advice" role="status">{advice() else ""}</p>
}

fn advice() -> Text? {
  if play.notice is some(notice) { return wording_of(notice) }
  if play.game.moves.is_empty() { return "Pick an arrow, or swipe across the reef." }
  if play.status != :playing { return none }
  if missed_mark() is some(missed) { return missed }
  if play.flags.marks.first() is some(mark) {
    return "{mark.kind.label} can't reach {depth_of(mark.row)} m in time."
  }

  if not play.flags.rocks.is_empty() {
    return "{play.flags.rocks.size.with_noun("rock", "rocks")} can't be reached in time."
  }

  if play.is_every_current_crossed { "Every current from here is a dead end." } else { none }
}

fn wording_of(notice: Notice) -> Text {
  match notice {
    :wasted(current) => "No bare rock is in range going {current.name}, so no tide was spent."
    :hint(:send(current)) => "Try sending the current {current.name}."
    :hint(:undo(tides)) =>
      "It can't be restored from here. Undo {tides.with_noun("tide", "tides")}."
  }
}

fn missed_mark() -> Text? {
  mark = try play.game.puzzle.marks.first_where(mark => mark.progress(play.reef) == :missed)
  "{mark.kind.label} has no rock left at {depth_of(mark.row)} m."
}

pub view Outcome() {
  <div class="outcome" role="alert">
    if play.status == :restored { <Success/> } else { <Setback/> }
  </div>
}

view Success() {
  live game = play.game

  <h3>"Reef restored"</h3>
  if @game.puzzle.earns_pearl(@game.moves) {
    <p><Pearl/>"A pearl, for taking only {@game.moves.size} tides."</p>
  } else {
    <p>"It took {@game.moves.size} tides. Do it in {@game.puzzle.par()} for a pearl."</p>
  }
  if play.dive.next() is some(next) {
    <OnwardButton on.click={opening.go_to(next)}>"Next reef"</OnwardButton>
  } else {
    <OnwardButton on.click={opening.go_to_a_wild_reef()}>"Find a wild reef"</OnwardButton>
  }
}

view Setback() {
  <h3>
    match play.status {
      :misplaced => "Covered, but not quite"
      :stuck => "The reef can't spread"
      else => "The tides ran out"
    }
  </h3>
  <p>{setback()}</p>
  <OnwardButton on.click={play.restart()}>"Try again"</OnwardButton>
}

// While a tide is picked, the next press is meant for that, so this mustn't take the focus.
view OnwardButton(children: view(), ...button) {
  // It's decided once, as the button appears, or dropping the pick would move the focus here.
  var takes_focus = play.picked is none

  <button class="primary" autofocus={@takes_focus} ...>children()</button>
}

fn setback() -> Text {
  if play.notice is some(notice) { return wording_of(notice) }
  if play.status == :misplaced and missed_mark() is some(missed) { return missed }
  "{play.reef.bare_count().with_noun("rock is", "rocks are")} still bare."
}

pub view Pearl() {
  <span class="pearl" aria-hidden="true"></span>
}
