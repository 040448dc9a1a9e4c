// A reef, and what one tide does to it. laws.stet proves that this keeps the rules of the game.
import ./grid { Current, Spot }

// A kind's range is how many spaces its larvae can drift.
pub table Kind | range: Int | label: Str    | letter: Str {
  brain        | 1          | "Brain coral" | "B"
  staghorn     | 2          | "Staghorn"    | "S"
  fan          | 3          | "Sea fan"     | "F"
  pipe         | 4          | "Organ pipe"  | "P"
}

const longest_range = 4

pub type Cell = water | bare | coral(Kind)

pub data Reef { rows: List<List<Cell>> }

pub fn Reef.height(self) -> Int { @rows.size }

pub fn Reef.width(self) -> Int { @rows.first()?.size else 0 }

// There's open water all round the reef.
pub fn Reef.at(self, spot: Spot) -> Cell {
  if 0 <= spot.row < @rows.size and 0 <= spot.column < @rows[spot.row].size {
    @rows[spot.row][spot.column]
  } else {
    :water
  }
}

// The coral whose larva settles a rock, and how far upstream it lives.
pub data Parent { kind: Kind, distance: Int }

// Looks upstream from a bare rock for the nearest coral that can reach it. Another bare rock ends
// the search, since it would catch every larva from beyond it.
pub fn Reef.parent_of(self, rock: Spot, current: Current) -> Parent? {
  for distance in 1..=longest_range {
    match @at(rock.upstream(current, distance)) {
      :bare => return none
      :coral(kind) if distance <= kind.range => return Parent { kind, distance }
      else => continue
    }
  }

  none
}

fn Reef.cell_after(self, spot: Spot, current: Current) -> Cell {
  claim never panics
  claim terminates

  cell = @at(spot)
  if cell is :bare and @parent_of(spot, current) is some(parent) {
    :coral(parent.kind)
  } else {
    cell
  }
}

// Every cell is worked out from the reef as it was, so a new coral waits for the next tide.
pub fn Reef.after(self, current: Current) -> Reef {
  claim every spot: Spot { result.at(spot) == @cell_after(spot, current) }

  rows = List.filled_by(@rows.size, row => {
    List.filled_by(@rows[row].size, column => @cell_after(Spot { column, row }, current))
  })

  Reef { rows }
}

// Every spot that has a rock, bare or settled, from the top left.
pub fn Reef.rocks(self) -> List<Spot> {
  claim every spot: Spot { result.has(spot) == (@at(spot) != :water) }

  var spots = List<Spot>()
  for row, cells in @rows {
    for column, cell in cells {
      if cell != :water { spots.push(Spot { column, row }) }
    }
  }

  spots
}

pub fn Reef.bare_count(self) -> Int { @rows.sum(cells => cells.count(cell => cell == :bare)) }

pub fn Reef.coral_count(self) -> Int { @rows.sum(cells => cells.count(cell => cell is :coral(_))) }

fn Reef.first_bare_rock(self) -> Spot? {
  claim if result is some(rock) { @at(rock) == :bare }
  claim if result is none {
    every spot: Spot { @at(spot) != :bare }
  }

  for row, cells in @rows {
    if cells.find(:bare) is some(column) { return Spot { column, row } }
  }

  none
}

pub fn Reef.is_covered(self) -> Bool {
  claim result == every spot: Spot { @at(spot) != :bare }

  @first_bare_rock() is none
}

pub fn Reef.has_in_row(self, cell: Cell, row: Int) -> Bool {
  0 <= row < @rows.size and @rows[row].has(cell)
}

pub fn Reef.after_all(self, currents: [Current]) -> Reef {
  first = currents.first() else return self
  @after(first).after_all(currents[1..])
}
