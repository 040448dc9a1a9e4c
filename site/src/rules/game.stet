// One attempt at a puzzle. Only the currents are kept, and the reef is worked out from them.
import ./grid { Current, Spot }
import ./laws { one_tide_for_each_move }
import ./puzzle { Puzzle, is_restored, wastes_no_tide }
import ./reef { Reef }

pub type Status = playing | restored | misplaced | out_of_tides | stuck

pub type Game { pub readonly puzzle: Puzzle, pub readonly moves: List<Current> }
  // Every game is one that a player could have played, however it was made.
  claim @moves.size <= @puzzle.tide_limit()
  claim wastes_no_tide(@puzzle.start, @moves)

pub fn Game.new(take puzzle: Puzzle) -> Game {
  claim result.reef() == puzzle.start and result.tides_left() == puzzle.solution.size + 1

  Game { puzzle, moves: [] }
}

// Picks up a game from its saved currents. The browser may hand back anything, so they're played
// again, and the game starts afresh if one is refused or they restore the reef.
pub fn Game.resume(puzzle: Puzzle, saved: [Current]) -> Game {
  spec counts = saved.size <= puzzle.solution.size + 1
    and wastes_no_tide(puzzle.start, saved)
    and not is_restored(puzzle.start.after_all(saved), puzzle.marks)
  claim result.puzzle == puzzle
  claim if counts { result.moves == saved } else { result.moves.is_empty() }

  var game = Game(puzzle)
  for tide, current in saved {
    invariant game.puzzle == puzzle and game.moves == saved[..tide]

    if not game.play(current) { return Game(puzzle) }
  }

  if game.status() == :restored { Game(puzzle) } else { game }
}

// Coming back to a game that isn't won never gains a tide or loses one.
pub proof fn games_resume_as_they_were(game: Game) {
  require game.status() != :restored
  claim Game.resume(game.puzzle, game.moves) == game
}

pub fn Game.reef(self) -> Reef { @puzzle.start.after_all(@moves) }

pub fn Game.tides_left(self) -> Int { @puzzle.tide_limit() - @moves.size }

pub fn Game.status(self) -> Status {
  spec is_covered = every spot: Spot { @reef().at(spot) != :bare }
  spec has_every_mark = every mark in @puzzle.marks {
    any column: Int {
      @reef().at(Spot { column, row: mark.row }) == :coral(mark.kind)
    }
  }

  spec can_spread = any current: Current { @reef().after(current) != @reef() }

  claim (result == :restored) == (is_covered and has_every_mark)
  claim (result == :misplaced) == (is_covered and not has_every_mark)
  claim (result == :playing) == (not is_covered and @tides_left() > 0 and can_spread)
  claim (result == :stuck) == (not is_covered and @tides_left() > 0 and not can_spread)

  reef = @reef()
  if is_restored(reef, @puzzle.marks) { return :restored }
  if reef.is_covered() { return :misplaced }
  if @tides_left() == 0 { return :out_of_tides }
  if Current.all.any(current => reef.after(current) != reef) { :playing } else { :stuck }
}

// A current that would settle nothing is refused, so that a slip doesn't cost a tide.
pub spec fn Game.accepts(self, current: Current) -> Bool {
  @status() == :playing and @reef().after(current) != @reef()
}

pub fn Game.play(edit self, current: Current) -> Bool {
  claim result == old @accepts(current)
  claim if result { @moves == old @moves + [current] } else { identical(self, old self) }
  claim @puzzle == old @puzzle

  // A move is one tide on the reef as it stood, so the laws of a tide hold for what a player sees.
  claim if result { @reef() == (old @reef()).after(current) }
  claim if result { @tides_left() == old @tides_left() - 1 }

  reef = @reef()
  if @status() != :playing or reef.after(current) == reef { return false }
  spec earlier = @moves
  @moves.push(current)
  proof one_tide_for_each_move(@puzzle.start, earlier, current)
  true
}

pub fn Game.undo(edit self) {
  claim @moves == (old @moves)[..max(0, old @moves.size - 1)] and @puzzle == old @puzzle

  _ = @moves.pop()
}

pub fn Game.restart(edit self) {
  claim @moves.is_empty() and @puzzle == old @puzzle

  @moves.clear()
}

// Those of the currents that would settle a rock, if they were all sent in turn.
spec fn settling(reef: Reef, currents: [Current]) -> [Current] {
  first = currents.first() else return []
  rest = settling(reef.after(first), currents[1..])
  if reef.after(first) == reef { rest } else { [first] + rest }
}

// The tides before this index stay, and the later ones move up in order unless they'd be refused.
pub spec fn Game.moves_without(self, tide: Int) -> [Current] {
  @moves[..tide] + settling(@puzzle.start.after_all(@moves[..tide]), @moves[tide + 1..])
}

// What the row says would become of a spent tide, if the picked one were pressed again.
pub type Sign = stays | picked | goes_too

// The moves whose signs say that they stay.
pub spec fn staying(moves: [Current], signs: [Sign]) -> [Current] {
  last = signs.last() else return []
  earlier = staying(moves, signs[..signs.size - 1])
  if last == :stays and moves.get(signs.size - 1) is some(move) {
    earlier + [move]
  } else {
    earlier
  }
}

// A sign for each move, while the one at this index is picked.
pub fn Game.signs_for(self, picked: Int) -> List<Sign> {
  require 0 <= picked < @moves.size
  claim result.size == @moves.size and staying(@moves, result) == @moves_without(picked)
  claim every tide, sign in result { (sign == :picked) == (tide == picked) }

  var signs = List<Sign>(), reef = @puzzle.start
  for tide, current in @moves {
    invariant signs.size == tide
    invariant if tide <= picked {
      staying(@moves, signs) == @moves[..tide] and reef == @puzzle.start.after_all(@moves[..tide])
    } else {
      staying(@moves, signs) + settling(reef, @moves[tide..]) == @moves_without(picked)
    }

    proof one_tide_for_each_move(@puzzle.start, @moves[..tide], current)
    next = if tide == picked { reef } else { reef.after(current) }
    signs.push(if tide == picked { :picked } else if next == reef { :goes_too } else { :stays })
    reef = next
  }

  signs
}

// Makes the game what it would have been if the move at this index had never been sent. The later
// currents are sent again, so one that would now settle nothing is refused, and costs no tide.
pub fn Game.take_out(edit self, tide: Int) {
  require 0 <= tide < @moves.size
  claim @moves == (old self).moves_without(tide) and @puzzle == old @puzzle

  // Whichever currents are refused, the reef is what all the others make of the starting reef.
  claim @reef() == @puzzle.start.after_all((old @moves)[..tide]).after_all((old @moves)[tide + 1..])

  // It never costs a tide, so any win that's left is a pearl.
  claim @tides_left() > old @tides_left() and @puzzle.earns_pearl(@moves)

  later = copy @moves[tide + 1..]
  @moves.truncate(tide)
  spec kept = @moves
  spec reef = @reef()
  for sent, current in later {
    invariant @puzzle == old @puzzle and @moves.size <= tide + sent
    invariant @moves + settling(@reef(), later[sent..]) == kept + settling(reef, later)
    invariant @reef().after_all(later[sent..]) == reef.after_all(later)

    proof only_wasted_currents_are_refused(self, current)
    _ = @play(current)
  }
}

proof fn only_wasted_currents_are_refused(game: Game, current: Current) {
  require game.tides_left() > 0
  claim game.accepts(current) == (game.reef().after(current) != game.reef())
}

// A player who has kept to the puzzle's solution can send its next current, and wins at its end.
pub proof fn solutions_can_be_played(game: Game) {
  require game.moves.size <= game.puzzle.par()
  require game.moves == game.puzzle.solution[..game.moves.size]
  claim match game.puzzle.solution.get(game.moves.size) {
    some(next) => game.accepts(next)
    none => game.status() == :restored and game.puzzle.earns_pearl(game.moves)
  }
}
