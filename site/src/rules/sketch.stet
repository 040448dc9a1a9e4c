// Reefs as text, with a line for each row: "." is water, "o" is a bare rock, and a coral is its
// kind's letter. Spaces between them are only there for the eye.
import ./reef { Cell, Kind, Reef }

// This is for sketches in the source, so it panics on a mistake.
pub fn read(sketch: Str) -> Reef {
  rows =
    sketch.lines().map(line => line.words().map(word => cell_of(word) else panic("unknown symbol")))
  Reef { rows }
}

pub fn write(reef: Reef) -> Text {
  reef.rows.map(cells => cells.map(symbol_of).join(" ")).join("\n")
}

pub fn cell_of(symbol: Str) -> Cell? {
  match symbol {
    "." => :water
    "o" => :bare
    else => :coral(try Kind.all.first_where(kind => kind.letter == symbol))
  }
}

pub fn symbol_of(cell: Cell) -> Text {
  match cell {
    :water => "."
    :bare => "o"
    :coral(kind) => kind.letter
  }
}

expect write(read("B o .\nS F P")) == "B o .\nS F P"
