// A reef to restore, with its target.
import ./grid { Current, Spot }
import ./reef { Kind, Reef }

// A player gets this many more tides than the puzzle's own solution takes.
pub const spare_tides = 1

// At least one coral of this kind has to live in this row.
pub data Mark { kind: Kind, row: Int }

// Each row is a meter deeper than the one above it.
pub fn depth_of(row: Int) -> Int { row + 1 }

// A mark is missed once its row has no bare rock left for its kind to settle.
pub type Progress = open | reached | missed

pub fn Mark.progress(self, reef: Reef) -> Progress {
  claim (result == :reached)
    == any column: Int { reef.at(Spot { column, row: @row }) == :coral(@kind) }
  claim if result == :missed {
    every column: Int { reef.at(Spot { column, row: @row }) != :bare }
  }

  claim if result == :open {
    any column: Int { reef.at(Spot { column, row: @row }) == :bare }
  }

  if reef.has_in_row(:coral(@kind), @row) { return :reached }
  if reef.has_in_row(:bare, @row) { :open } else { :missed }
}

pub fn is_restored(reef: Reef, marks: [Mark]) -> Bool {
  reef.is_covered() and marks.all(mark => mark.progress(reef) == :reached)
}

// A game refuses a current that settles nothing, so a solution mustn't have one.
pub spec fn wastes_no_tide(start: Reef, currents: [Current]) -> Bool {
  every tide in 0..currents.size {
    before = start.after_all(currents[..tide])
    before.after(currents[tide]) != before
  }
}

// Every target comes from a real sequence of currents on that reef. Only Puzzle.of can make one.
pub type Puzzle {
  pub readonly start: Reef,
  pub readonly marks: List<Mark>,
  pub readonly solution: List<Current>,
}
  claim is_restored(@start.after_all(@solution), @marks)
  claim wastes_no_tide(@start, @solution)

// This is none unless the currents really do restore the reef, and each one settles a rock.
pub fn Puzzle.of(start: Reef, marks: [Mark], solution: [Current]) -> Puzzle? {
  claim (result is not none)
    == (is_restored(start.after_all(solution), marks) and wastes_no_tide(start, solution))
  claim if result is some(puzzle) {
    puzzle.start == start and puzzle.marks == marks and puzzle.solution == solution
  }

  if not is_restored(start.after_all(solution), marks) { return none }
  for tide, current in solution {
    before = start.after_all(solution[..tide])
    if before.after(current) == before { return none }
  }

  Puzzle { start, marks, solution }
}

pub fn Puzzle.par(self) -> Int { @solution.size }

pub fn Puzzle.tide_limit(self) -> Int {
  claim result == @solution.size + 1

  @par() + spare_tides
}

pub fn Puzzle.is_won_by(self, way: [Current]) -> Bool {
  way.size <= @tide_limit() and is_restored(@start.after_all(way), @marks)
}

// A pearl is for restoring the reef without the spare tide.
pub fn Puzzle.earns_pearl(self, moves: [Current]) -> Bool {
  claim result == (moves.size < @tide_limit())

  moves.size <= @par()
}
