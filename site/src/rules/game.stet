// One attempt at a puzzle. Only the currents are kept, and the reef is worked out from them.
import ./grid { Current, Spot }
import ./laws { one_tide_for_each_move }
import ./puzzle { Puzzle, is_restored, wastes_no_tide }
import ./reef { Reef }

pub type Status = playing | restored | misplaced | out_of_tides | stuck

pub type Game { pub readonly puzzle: Puzzle, pub readonly moves: List<Current> }
  // Every game is one that a player could have played, however it was made.
  claim @moves.size <= @puzzle.tide_limit()
  claim wastes_no_tide(@puzzle.start, @moves)

pub fn Game.new(take puzzle: Puzzle) -> Game {
  claim result.reef() == puzzle.start and result.tides_left() == puzzle.solution.size + 1

  Game { puzzle, moves: [] }
}

// Picks up a game from its saved currents. The browser may hand back anything, so they're played
// again, and the game starts afresh if one is refused or they restore the reef.
pub fn Game.resume(puzzle: Puzzle, saved: [Current]) -> Game {
  spec counts = saved.size <= puzzle.solution.size + 1
    and wastes_no_tide(puzzle.start, saved)
    and not is_restored(puzzle.start.after_all(saved), puzzle.marks)
  claim result.puzzle == puzzle
  claim if counts { result.moves == saved } else { result.moves.is_empty() }

  var game = Game(puzzle)
  for tide, current in saved {
    invariant game.puzzle == puzzle and game.moves == saved[..tide]

    if not game.play(current) { return Game(puzzle) }
  }

  if game.status() == :restored { Game(puzzle) } else { game }
}

// Coming back to a game that isn't won never gains a tide or loses one.
pub proof fn games_resume_as_they_were(game: Game) {
  require game.status() != :restored
  claim Game.resume(game.puzzle, game.moves) == game
}

pub fn Game.reef(self) -> Reef { @puzzle.start.after_all(@moves) }

pub fn Game.tides_left(self) -> Int { @puzzle.tide_limit() - @moves.size }

pub fn Game.status(self) -> Status {
  spec is_covered = every spot: Spot { @reef().at(spot) != :bare }
  spec has_every_mark = every mark in @puzzle.marks {
    any column: Int {
      @reef().at(Spot { column, row: mark.row }) == :coral(mark.kind)
    }
  }

  spec can_spread = any current: Current { @reef().after(current) != @reef() }

  claim (result == :restored) == (is_covered and has_every_mark)
  claim (result == :misplaced) == (is_covered and not has_every_mark)
  claim (result == :playing) == (not is_covered and @tides_left() > 0 and can_spread)
  claim (result == :stuck) == (not is_covered and @tides_left() > 0 and not can_spread)

  reef = @reef()
  if is_restored(reef, @puzzle.marks) { return :restored }
  if reef.is_covered() { return :misplaced }
  if @tides_left() == 0 { return :out_of_tides }
  if Current.all.any(current => reef.after(current) != reef) { :playing } else { :stuck }
}

// A current that would settle nothing is refused, so that a slip doesn't cost a tide.
pub spec fn Game.accepts(self, current: Current) -> Bool {
  @status() == :playing and @reef().after(current) != @reef()
}

pub fn Game.accepted_currents(self) -> List<Current> {
  claim every current: Current { result.has(current) == @accepts(current) }

  if @status() != :playing { return [] }
  reef = @reef()
  Current.all.filter(current => reef.after(current) != reef)
}

pub fn Game.play(edit self, current: Current) -> Bool {
  claim result == old @accepts(current)
  claim if result { @moves == old @moves + [current] } else { identical(self, old self) }
  claim @puzzle == old @puzzle

  // A move is one tide on the reef as it stood, so the laws of a tide hold for what a player sees.
  claim if result { @reef() == (old @reef()).after(current) }
  claim if result { @tides_left() == old @tides_left() - 1 }

  reef = @reef()
  if @status() != :playing or reef.after(current) == reef { return false }
  spec earlier = @moves
  @moves.push(current)
  proof one_tide_for_each_move(@puzzle.start, earlier, current)
  true
}

pub fn Game.undo(edit self) {
  claim @moves == (old @moves)[..max(0, old @moves.size - 1)] and @puzzle == old @puzzle

  _ = @moves.pop()
}

pub fn Game.restart(edit self) {
  claim @moves.is_empty() and @puzzle == old @puzzle

  @moves.clear()
}

// Takes back all but the first few moves.
pub fn Game.rewind(edit self, kept: Int) {
  require 0 <= kept <= @moves.size
  claim @moves == (old @moves)[..kept] and @puzzle == old @puzzle

  @moves.truncate(kept)
}

// A player who has kept to the puzzle's solution can send its next current, and wins at its end.
pub proof fn solutions_can_be_played(game: Game) {
  require game.moves.size <= game.puzzle.par()
  require game.moves == game.puzzle.solution[..game.moves.size]
  claim match game.puzzle.solution.get(game.moves.size) {
    some(next) => game.accepts(next)
    none => game.status() == :restored and game.puzzle.earns_pearl(game.moves)
  }
}
