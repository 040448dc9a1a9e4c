// Which reef a player is on. A dive's id goes in the page's address and in the logbook.
import time { Date }
import ./atlas/atlas
import ./atlas/chart { Chart }
import ./rules/grid { Current }
import ./rules/logbook { Logbook }
import ./rules/wild

pub const wild_reef_count = 1_000_000

pub type ChartIndex = Int where 0 <= it < atlas.charts.size
pub type WildNumber = Int where 0 <= it < wild_reef_count

pub type Dive = charted(ChartIndex) | daily(Date) | wild(WildNumber)

pub fn Dive.id(self) -> Text {
  match self {
    :charted(index) => "{index + 1}"
    :daily(date) => "{date}"
    :wild(number) => "wild-{number}"
  }
}

pub fn Dive.parse(id: Str) -> Dive? {
  claim never panics

  if Date.parse(id) is some(date) { return :daily(date) }
  if id.strip_prefix("wild-") is some(digits) {
    return :wild(try WildNumber.of(try digits.parse_digits(10)))
  }

  number = try id.parse_digits(10)
  :charted(try ChartIndex.of(number - 1))
}

// So no two reefs share an address, or a line of the logbook.
pub proof fn ids_read_back(dive: Dive) { claim Dive.parse(dive.id()) == some(dive) }

pub fn Dive.chart(self) -> Chart {
  match self {
    :charted(index) => atlas.charts[index]
    :daily(date) => Chart {
      name: "{time.month_names[date.month - 1]} {date.day}, {date.year}",
      note: "Each day has a reef of its own, and it's the same for everyone.",
      puzzle: wild.generate(wild.grand, date.day_number()),
    }
    :wild(number) => Chart {
      name: "Wild Reef {number}",
      note: "Send this page's address to a friend, and they'll get the same reef.",
      puzzle: wild.generate(wild.everyday, number),
    }
  }
}

pub fn Dive.caption(self) -> Text {
  match self {
    :charted(index) =>
      "{atlas.zone_names[index / atlas.zone_size]} · {index + 1} of {atlas.charts.size}"
    :daily(_) => "The daily reef"
    :wild(_) => "Open ocean"
  }
}

// This is none when there's no charted reef to go on to.
pub fn Dive.next(self) -> Dive? {
  claim if self is :charted(here) and here + 1 < atlas.charts.size {
    result is some(:charted(there)) and there == here + 1
  } else {
    result is none
  }

  :charted(index) = self else return none
  :charted(try ChartIndex.of(index + 1))
}

pub fn logged_way(logbook: Logbook, index: ChartIndex) -> List<Current>? {
  logbook.best_for(Dive.charted(index).id(), atlas.charts[index].puzzle)
}

spec fn is_logged(logbook: Logbook, index: ChartIndex) -> Bool {
  puzzle = atlas.charts[index].puzzle
  logbook.best_for(Dive.charted(index).id(), puzzle) is some(way) and puzzle.is_won_by(way)
}

// Where a player who comes back picks up. It's none once they've restored every charted reef.
pub fn first_unrestored(logbook: Logbook) -> Dive? {
  claim match result {
    some(:charted(gap)) => not is_logged(logbook, gap)
      and every index in 0..gap { is_logged(logbook, index) }
    some(_) => false
    none => every index in 0..atlas.charts.size { is_logged(logbook, index) }
  }

  for index in 0..atlas.charts.size {
    if logged_way(logbook, index) is none { return :charted(index) }
  }

  none
}

expect Dive.parse("24") == some(:charted(23))
expect Dive.parse(each("", "0", "25", "-1", "x", "99999999999999999999")) is none
expect Dive.parse(each("wild-", "wild-1000000", "2027-02-30")) is none

test "an id reads back as its dive" (dive: Dive) { expect Dive.parse(dive.id()) == some(dive) }
