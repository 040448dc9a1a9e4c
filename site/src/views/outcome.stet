// What the page says during a game, and once it's over.
import router
import ../play
import ../rules/puzzle { depth_of }

pub view Advice() {
  <p class="advice" role="status">{advice()}</p>
}

fn advice() -> Text {
  if play.notice is some(:wasted(current)) {
    return "No bare rock is in range going {current.name}, so no tide was spent."
  }

  if play.status == :playing { missed_mark() else "" } else { "" }
}

fn missed_mark() -> Text? {
  mark = try play.game.puzzle.marks.first_where(mark => mark.progress(play.reef) == :missed)
  "{mark.kind.label} has no rock left at {depth_of(mark.row)} m."
}

pub view Outcome() {
  <div class="outcome" role="alert">
    if play.status == :restored { <Success/> } else { <Setback/> }
  </div>
}

view Success() {
  live game = play.game

  <h3>"Reef restored"</h3>
  if @game.puzzle.earns_pearl(@game.moves) {
    <p><Pearl/>"{@game.moves.size} tides, the fewest possible. That earns a pearl."</p>
  } else {
    <p>"It took {@game.moves.size} tides. A pearl is for doing it in {@game.puzzle.par()}."</p>
  }
  if play.dive.next() is some(next) {
    <button class="primary" autofocus on.click={router.push(play.address_of(next))}>
      "Next reef"
    </button>
  }
}

view Setback() {
  <h3>
    if play.status == :misplaced { "Covered, but not quite" } else { "The tides ran out" }
  </h3>
  <p>
    {if play.status == :misplaced { missed_mark() else "" } else { still_bare() }}
  </p>
  <button class="primary" autofocus on.click={play.restart()}>"Try again"</button>
}

pub view Pearl() {
  <span class="pearl" aria-hidden="true"></span>
}

fn still_bare() -> Text {
  "{play.reef.bare_count().with_noun("rock is", "rocks are")} still bare."
}
