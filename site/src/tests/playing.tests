import test_tabs { css }
import ./helpers { advice, covered, moves, open_page, send, tides_left }

with test_tabs

test "the goals and the tides follow the game to its end" {
  tab = open_page("/")
  expect tab.texts(css(".goal")) == ["Brain coral range 1 to 4 m", "Staghorn range 2 to 2 m"]
  expect covered(tab) == "2 of 12"
  expect tides_left(tab) == "4 tides left"
  expect tab.count(css(".tides li")) == 4 and tab.count(css(".tides .spare")) == 1

  send(tab, "down left")
  expect tab.texts(css(".goal .sr-only")) == ["reached", "reached"]
  expect covered(tab) == "8 of 12"
  expect moves(tab) == "down left"
  expect tides_left(tab) == "2 tides left"

  send(tab, "right")
  expect tab.is_visible("Reef restored") and tides_left(tab) == "1 tide left"
}

test "a current that reaches nothing says so, and costs nothing" {
  tab = open_page("/")
  send(tab, "up")
  expect advice(tab) == "No bare rock is in range going up, so no tide was spent."
  expect tides_left(tab) == "4 tides left"
  send(tab, "down")
  expect advice(tab) == ""
}

test "Undo takes back one tide, and Restart takes back all" {
  tab = open_page("/")
  expect tab.is_disabled("Undo") and tab.is_disabled("Restart")
  send(tab, "left right down")
  tab.click("Undo")
  expect covered(tab) == "6 of 12" and not tab.is_visible("Reef restored")
  tab.click("Restart")
  expect covered(tab) == "2 of 12" and tides_left(tab) == "4 tides left"
}

test "a second click on the last current does nothing" {
  tab = open_page("/")
  send(tab, "left right down down")
  expect tab.is_visible("Reef restored") and tides_left(tab) == "1 tide left"
}

test "the sound stays off after a reload" {
  tab = open_page("/")
  tab.click("Turn sound off")
  tab.reload()
  send(tab, "down")
  expect tab.is_visible("Turn sound on") and tides_left(tab) == "3 tides left"
}

test "everything fits the window, with the controls clear of the board" {
  (width, height) = each((360, 640), (390, 800), (844, 390), (820, 1100), (1366, 650))
  tab = open_page("/?reef=24")
  tab.resize(width, height)
  expect not tab.overflows_horizontally(css("html"))
  board = tab.bounding_box(css(".board"))
  for control in tab.bounding_boxes(css("button, .tools label")) {
    expect not control.overlaps(board) and control.y + control.height <= F64(height)
  }
}

test "the right arrow is on the screen of a small phone that's on its side" {
  tab = open_page("/?reef=24")
  tab.resize(568, 320)
  arrow = tab.bounding_box("Current right")
  expect arrow.x + arrow.width <= 568.0
}

test "nothing spills out sideways, on either side of each width where the layout changes" {
  set_time_limit(120s)
  tab = open_page("/?reef=24")
  tab.click(each("Reefs", "How to play", "Hint"))
  var spills = List<Text>()
  for width in [320, 560, 561, 640, 720, 721, 900, 901] {
    for height in [320, 621, 701, 1000] {
      tab.resize(width, height)

      // The panel only has a box of its own when it's beside the board.
      is_beside = tab.bounding_box(css(".helm")).x > 0.0
      for box in ["html", "dialog", if is_beside { ".panel" } else { ".helm" }] {
        if tab.count(css(box)) > 0 and tab.overflows_horizontally(css(box)) {
          spills.push("{box} at {width} by {height}")
        }
      }
    }
  }

  expect spills == []
}

test "nothing that's clicked or pressed at random breaks the page" {
  set_time_limit(120s)
  open_page("/?reef=3").run_random_steps(60)
}
