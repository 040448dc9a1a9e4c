// A game, with the advice, the preview and the pick that go with it. They're kept in one value so
// that no handler can change the reef and leave them behind.
import ./game { Game }
import ./grid { Current }
import ./hint { Hint, hint_for }
import ./larvae { Larva, foretells, larvae_of }
import ./taking_out { Sign, moves_without, signs_for, staying, take_out }

// What the page has to say about the player's last request.
pub type Notice = wasted(Current) | hint(Hint)

// A current that the player is thinking of sending, and how they're previewing it.
type Aim { input: Input, current: Current }
pub type Input = pointer | swipe | shift

pub type Session {
  pub readonly game: Game,
  pub readonly notice: Notice? = none,

  // The index of the move that one more press would take out.
  pub readonly picked: Int? = none,

  // The player's own previews that are under way, with the latest last.
  aims: List<Aim> = [],
}
  // Whatever the page is saying is true of the reef as it stands.
  claim match @notice {
    some(:wasted(current)) => @game.reef().after(current) == @game.reef()
    some(:hint(hint)) => hint.is_true_of(@game)
    none => true
  }
  // Only a spent tide is ever picked.
  claim if @picked is some(tide) { 0 <= tide < @game.moves.size }

spec fn Session.is_clear(self) -> Bool { @notice is none and @aims.is_empty() and @picked is none }

pub fn Session.new(take game: Game) -> Session {
  claim result.game == game and result.is_clear()

  Session { game }
}

// Begins, changes or ends the preview that's made by this input.
pub fn Session.aim(edit self, input: Input, current: Current?) {
  claim @game == old @game and @notice == old @notice and @picked == old @picked
  claim if current is not none { @previewed() == current }
  claim if current is none { @aims == (old @aims).filter(aim => aim.input != input) }

  @aims.retain(aim => aim.input != input)
  if current is some(aimed) { @aims.push(Aim { input, current: aimed }) }
}

// A hint's preview is worked out from its words, so that neither can outlast the other.
pub fn Session.previewed(self) -> Current? {
  if @aims.last() is some(aim) { return aim.current }
  if @notice is some(:hint(:send(named))) { named } else { none }
}

pub fn Session.forecast(self) -> List<Larva> {
  claim if @previewed() is some(current) and @game.status() == :playing {
    foretells(result, @game.reef(), current)
  } else {
    result.is_empty()
  }

  // While a hint names a current and the player is previewing no other, the reef previews that one.
  claim if @notice is some(:hint(:send(named))) and @aims.is_empty() {
    foretells(result, @game.reef(), named)
  }

  // Nothing is previewed unless the player or a hint asks for it.
  claim if @notice is not some(:hint(:send(_))) and @aims.is_empty() { result.is_empty() }

  claim terminates
  claim never panics except ["deep recursion"]

  match @previewed() {
    some(current) if @game.status() == :playing => larvae_of(@game.reef(), current)
    else => []
  }
}

// Returns false if the game refuses the current.
pub fn Session.send(edit self, current: Current) -> Bool {
  claim result == old @game.accepts(current) and @game.puzzle == old @game.puzzle
  claim if result {
    @game.moves == old @game.moves + [current] and @is_clear()
  } else {
    @game == old @game and @picked == old @picked
  }

  claim terminates
  claim never panics except ["deep recursion"]

  if @game.status() != :playing { return false }
  if not @game.play(current) {
    @notice = :wasted(current)
    return false
  }

  self = Session { game: @game }
  true
}

pub fn Session.ask_for_hint(edit self) {
  claim @game == old @game and @picked == old @picked
  claim @game.status() == :restored or @notice is some(:hint(_))
  claim if @game.status() != :restored and @notice is some(:hint(:send(named))) {
    @previewed() == named
  }

  hint = hint_for(@game) else return
  @notice = :hint(hint)
  if hint is :send(_) { @aims.clear() }
}

pub fn Session.undo(edit self) {
  claim @game.moves == (old @game.moves)[..max(0, old @game.moves.size - 1)]
  claim @game.puzzle == old @game.puzzle and @is_clear()

  @game.undo()
  self = Session { game: @game }
}

pub fn Session.restart(edit self) {
  claim @game.moves.is_empty()
  claim @game.puzzle == old @game.puzzle and @is_clear()

  @game.restart()
  self = Session { game: @game }
}

// How each spent tide shows in the row.
pub fn Session.signs(self) -> List<Sign> {
  claim result.size == @game.moves.size
  claim every tide, sign in result { (sign == :picked) == (@picked == tide) }
  claim if @picked is none {
    every sign in result { sign == :stays }
  }

  picked = @picked else return List.filled(@game.moves.size, :stays)
  signs_for(@game, picked)
}

// Picks the spent tide at this index, or takes it out if it's picked already, and then returns
// true.
pub fn Session.press_tide(edit self, tide: Int) -> Bool {
  // One stray press costs nothing, since only the tide that's picked can go.
  claim result == (old @picked == tide)
  claim if result {
    @game.moves == moves_without(old @game, tide)
      and @game.puzzle == old @game.puzzle
      and @is_clear()
  } else {
    @game == old @game
      and @notice == old @notice
      and @aims == old @aims
      and @picked == if 0 <= tide < @game.moves.size { some(tide) } else { old @picked }
  }

  // The tides that go are exactly those that showed as about to go.
  claim if result { @game.moves == staying(old @game.moves, old @signs()) }

  if not (0 <= tide < @game.moves.size) { return false }
  if @picked != tide {
    @picked = tide
    return false
  }

  take_out(edit @game, tide)
  self = Session { game: @game }
  true
}

pub fn Session.drop_pick(edit self) {
  claim @picked is none and @game == old @game and @notice == old @notice and @aims == old @aims

  @picked = none
}
