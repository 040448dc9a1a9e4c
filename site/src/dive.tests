// Players share addresses, and their logbooks keep ways by id, so an id has to give the same reef
// for good. If one of the pinned reefs changes, don't update it: give the new reefs new ids.
import crc
import ./rules/puzzle { depth_of }
import ./rules/sketch

// All that a player can tell about the puzzle that has this id.
fn portrait(id: Str) -> Text {
  puzzle = (Dive.parse(id) else panic("{id} names no reef")).chart().puzzle
  goals = puzzle.marks.map(mark => "{mark.kind.letter} to {depth_of(mark.row)} m")
  "{sketch.write(puzzle.start)}\n{goals.join(", ")}, in {puzzle.par()} tides"
}

fn checksum(portraits: [Text]) -> u32 { crc.crc32(0, portraits.join("\n\n")) }

test "a wild address gives the reef that it always has" {
  expect portrait("wild-0") == """
    o o S o .
    o . . o .
    . o B o o
    . o o . .
    . o o P o
    . o o . o
    B to 4 m, S to 2 m, P to 3 m, in 5 tides
    """
}

test "a date gives the reef that it always has" {
  set_time_limit(120s)
  expect portrait("2027-02-28") == """
    o o . o o o o .
    F o P . o o o .
    o o o o o o o o
    . . . o . o . o
    . . . S o . o .
    . . . o . o . .
    . . . B o o o o
    B to 6 m, S to 7 m, F to 1 m, P to 3 m, in 6 tides
    """
}

// A small change to the generator may alter only one reef in ten, so these pin many at once.
test "wild reefs differ from each other, and none has changed" {
  set_time_limit(120s)
  numbers = List.filled_by(30, number => number) + [256, 1000, 65_536, 100_000, 999_999]
  portraits = numbers.map(number => portrait("wild-{number}"))
  expect Set.of(portraits).size == numbers.size
  expect checksum(portraits) == 2_325_107_057
}

test "daily reefs differ by day, month and year, and none has changed" {
  set_time_limit(120s)
  near = "2027-01-08 2027-01-09 2027-01-15 2027-02-08 2028-01-08 2028-02-29"
  far = "0000-01-01 1969-12-31 9999-12-31"
  portraits = "{near} {far}".words().list().map(portrait)
  expect Set.of(portraits).size == 9
  expect checksum(portraits) == 2_725_370_047
}

test "each charted reef keeps its number, so a new one goes at the end" {
  expect checksum(List.filled_by(24, index => portrait("{index + 1}"))) == 2_830_796_969
}
