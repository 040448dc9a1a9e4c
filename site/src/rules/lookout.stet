// The rocks and marks that the lookout flags, because they can't be reached in time.
import ./game { Game }
import ./grid { Current, Spot }
import ./puzzle { Mark }
import ./reach { Goal, out_of_reach }
import ./solver { is_hopeless }

// Rocks go from the top left, and marks are in the order of the puzzle's.
pub data Flags { rocks: List<Spot> = [], marks: List<Mark> = [] }

pub fn Flags.is_empty(self) -> Bool { @rocks.is_empty() and @marks.is_empty() }

// These are just the flags that the lookout owes the player, on the reef as it stands.
pub spec fn Flags.are_true_of(self, game: Game) -> Bool {
  has_the_rocks = every rock: Spot { @rocks.has(rock) == stays_bare(rock, game) }
  has_the_marks = every mark: Mark {
    @marks.has(mark)
      == (game.puzzle.marks.has(mark)
        and mark.progress(game.reef()) != :missed
        and stays_unreached(mark, game))
  }

  has_the_rocks and has_the_marks
}

spec fn stays_bare(rock: Spot, game: Game) -> Bool {
  every currents: List<Current> {
    if currents.size <= game.tides_left() { game.reef().after_all(currents).at(rock) == :bare }
  }
}

spec fn stays_unreached(mark: Mark, game: Game) -> Bool {
  every currents: List<Current> {
    if currents.size <= game.tides_left() {
      mark.progress(game.reef().after_all(currents)) != :reached
    }
  }
}

pub fn flags_for(game: Game, is_lookout_on: Bool) -> Flags {
  claim if is_lookout_on and game.status() == :playing {
    result.are_true_of(game)
  } else {
    result.rocks.is_empty() and result.marks.is_empty()
  }

  // The lookout never alarms a player who can still win.
  claim result.is_empty() or is_hopeless(game.reef(), game.puzzle.marks, game.tides_left())
  claim terminates

  if not is_lookout_on or game.status() != :playing { return Flags {} }
  reef = game.reef()
  rocks = reef.rocks()
  marks = game.puzzle.marks.filter(mark => mark.progress(reef) != :missed)
  goals = rocks.map(rock => Goal.rock(rock)) + marks.map(mark => Goal.mark(mark))
  beyond = out_of_reach(goals, reef, game.tides_left())
  flags = Flags {
    rocks: rocks.filter(rock => beyond.has(:rock(rock))),
    marks: marks.filter(mark => beyond.has(:mark(mark))),
  }

  prove every rock: Spot { flags.rocks.has(rock) == stays_bare(rock, game) } by {
    prove goals.has(:rock(rock)) == rocks.has(rock)
    prove reef.after_all([]) == reef
  }

  prove every mark: Mark {
    flags.marks.has(mark) == (marks.has(mark) and stays_unreached(mark, game))
  }

  flags
}
