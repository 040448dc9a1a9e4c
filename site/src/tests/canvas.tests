// Reads the reef back from the canvas's pixels.
import test_tabs { BrowserTab, TestColor, css, wait }
import ./helpers { choose_reef, open_page, press_each, send, take_out }

with test_tabs

// Old Turtle has all four kinds, on 7 rows of 7 tiles.
fn open_turtle() -> BrowserTab {
  tab = open_page("/?reef=17")
  wait(1s)
  tab
}

// A pixel of Old Turtle, in tiles from the center of the top left one.
fn pixel(tab: BrowserTab, across: F64, down: F64) -> TestColor {
  board = tab.bounding_box(css(".board"))
  tile = min(board.width / 9.0, board.height / 7.7).floor()
  x = board.x + board.width / 2.0 + (across - 3.0) * tile
  y = board.y + board.height / 2.0 + (down - 3.0) * tile
  tab.color_at(css(".ocean"), x, y)
}

// Names a color as a sketch would.
fn symbol_of(color: TestColor) -> Text {
  TestColor { r, g, b, .. } = color
  if r > 140 and (r - b).abs() < 25 and (r - g).abs() < 20 { return "o" }
  if g > 110 and g > r + 40 and g > b + 15 { return "P" }
  if r < 110 { return "." }
  if b > r { return "F" }
  if g > b + 30 { "B" } else { "S" }
}

fn drawn_reef(tab: BrowserTab) -> List<Text> {
  List.filled_by(7, row => {
    List.filled_by(7, column => symbol_of(pixel(tab, F64(column), F64(row) + 0.17))).join(" ")
  })
}

const after_three_tides: List<Text> = [
  ". . . P . . .",
  "P P . P . B o",
  ". F o B B B .",
  ". . F F o . .",
  ". F F F o o .",
  ". S o S o o .",
  "S S . S . o o",
]

test "each coral is drawn on its rock, and Undo bleaches the newest" {
  tab = open_turtle()
  send(tab, "left right up")
  expect drawn_reef(tab) == after_three_tides

  tab.click("Undo")
  wait(1s)
  expect drawn_reef(tab) == [
    ". . . o . . .",
    "P P . P . o o",
    ". o o B B B .",
    ". . o o o . .",
    ". F F F o o .",
    ". o o o o o .",
    "S S . S . o o",
  ]
}

test "once a tide is taken out, the reef is drawn as the rest would have left it" {
  set_time_limit(120s)
  tab = open_turtle()
  send(tab, "up left right up")
  take_out(tab, 1)
  wait(1s)
  expect drawn_reef(tab) == after_three_tides
}

test "a game that opens is drawn as it stands, and its tides aren't sent again" {
  set_time_limit(120s)
  tab = open_turtle()
  if each(true, false) { choose_reef(tab, "The Race") }
  tab.store(:local, "game/17", `{"reef":"17","moves":["left","right","up"]}`)
  choose_reef(tab, "Old Turtle")

  // In one frame the corals are up, but no larva would have landed.
  wait(200ms)
  expect drawn_reef(tab) == after_three_tides
}

test "with less motion, a tide is drawn in the next frame" {
  tab = open_turtle()
  tab.set_reduced_motion(true)
  press_each(tab, "left right up")
  wait(250ms)
  expect drawn_reef(tab) == after_three_tides
}

test "the gauge has each kind's color at its marked depth" {
  tab = open_turtle()
  gauge = List.filled_by(7, row => symbol_of(pixel(tab, -0.98, F64(row) - 0.125)))
  expect gauge.join(" ") == "P B F . . S ."
  expect tab.texts(css(".goal strong")) == ["to 2 m", "to 6 m", "to 3 m", "to 1 m"]
}

// What's on the corner of the badge at the end of each row.
fn verdicts(tab: BrowserTab) -> Text {
  corners = List.filled_by(7, row => match symbol_of(pixel(tab, 7.33, F64(row) + 0.29)) {
    "o" => "tick"
    "S" => "cross"
    else => "-"
  })

  corners.join(" ")
}

test "a badge gets a tick when its mark is reached, and a cross when it's missed" {
  tab = open_turtle()
  expect verdicts(tab) == "- - - - - - -"

  // The organ pipe takes all of the brain coral's row, and then the others go up to theirs.
  send(tab, "left right right right up")
  expect verdicts(tab) == "tick cross tick - - tick -"
}

// The colors of the rings on these rocks.
fn buds(tab: BrowserTab, rocks: [(F64, F64)]) -> Text {
  rocks.map(((across, down)) => symbol_of(pixel(tab, across - 0.252, down + 0.07))).join(" ")
}

test "pointing at a current puts a bud on each rock that it would settle" {
  // A current going left would settle all of these but the last.
  rocks = [(0.0, 1.0), (3.0, 2.0), (1.0, 4.0), (0.0, 6.0), (5.0, 2.0)]
  tab = open_turtle()
  tab.hover("Current left")
  wait(1s)
  expect buds(tab, rocks) == "P B F S o"
  tab.hover("Hint")
  wait(1s)
  expect buds(tab, rocks) == "o o o o o"
}

test "a preview later in the game is of the reef as it stands" {
  // The third tide settles all of these but the last, as after_three_tides shows.
  rocks = [
    (3.0, 0.0), (5.0, 1.0), (1.0, 2.0), (2.0, 3.0), (3.0, 3.0), (1.0, 5.0), (3.0, 5.0), (4.0, 3.0),
  ]
  tab = open_turtle()
  send(tab, "left right")
  tab.hover("Current up")
  wait(1s)
  expect buds(tab, rocks) == "P B F F F S S o"
}

// The column and the row of each flag. The marks' badges are in column 7.
fn flags(tab: BrowserTab) -> List<(Int, Int)> {
  var found = List<(Int, Int)>()
  for row in 0..7 {
    for column in 0..=7 {
      TestColor { r, g, b, .. } = pixel(tab, F64(column), F64(row) - 0.2)
      if (r, g, b) == (255, 106, 26) { found.push((column, row)) }
    }
  }

  found
}

test "the lookout plants a flag on each rock and mark that's out of reach, until it's turned off" {
  set_time_limit(120s)
  tab = open_turtle()
  tab.press("l")
  send(tab, "left left left up")
  expect flags(tab) == [(7, 0), (7, 2), (4, 5), (5, 5), (6, 6)]
  tab.press("l")
  wait(1s)
  expect flags(tab) == []
}

test "a screen reader is told what the canvas shows" {
  tab = open_page("/?reef=3")
  send(tab, "left")
  expect tab.name_of(css(".ocean"))
    == "The reef, from left to right. At 1 m: water, brain coral, brain coral, water."
      + " At 2 m: bare rock, bare rock, staghorn, staghorn."
      + " At 3 m: water, bare rock, bare rock, water."
}

test "a screen reader is told which rocks and marks are out of reach" {
  tab = open_page("/?reef=4")
  tab.press("l")
  send(tab, "up down down")
  words = tab.name_of(css(".ocean"))
  expect words.ends_with(
    "At 4 m: bare rock out of reach, water, water, staghorn."
      + " Brain coral's mark at 4 m is out of reach."
  )
  expect words.split_text("out of reach").list().size == 3
}
