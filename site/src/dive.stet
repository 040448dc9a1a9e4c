// Which reef a player is on. A dive's id goes in the page's address and in the logbook.
import ./atlas/atlas
import ./atlas/chart { Chart }
import ./rules/logbook { Logbook }

pub type ChartIndex = Int where 0 <= it < atlas.charts.size

pub type Dive = charted(ChartIndex)

pub fn Dive.id(self) -> Text {
  match self {
    :charted(index) => "{index + 1}"
  }
}

pub fn Dive.parse(id: Str) -> Dive? {
  number = try id.parse_digits(10)
  :charted(try ChartIndex.of(number - 1))
}

pub fn Dive.chart(self) -> Chart {
  match self {
    :charted(index) => atlas.charts[index]
  }
}

pub fn Dive.caption(self) -> Text {
  match self {
    :charted(index) =>
      "{atlas.zone_names[index / atlas.zone_size]} · {index + 1} of {atlas.charts.size}"
  }
}

pub fn Dive.next(self) -> Dive? {
  :charted(index) = self
  :charted(try ChartIndex.of(index + 1))
}

// Where a player who comes back picks up.
pub fn first_unrestored(logbook: Logbook) -> Dive {
  for index in 0..atlas.charts.size {
    if logbook.best_for(Dive.charted(index).id()) is none { return :charted(index) }
  }

  :charted(0)
}

expect Dive.parse("24") == some(:charted(23))
expect Dive.parse(each("", "0", "25", "-1", "x", "99999999999999999999")) is none

test "an id reads back as its dive" (dive: Dive) { expect Dive.parse(dive.id()) == some(dive) }
