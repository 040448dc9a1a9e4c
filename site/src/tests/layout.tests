// How the page fits windows of each size.
import test_tabs { css }
import ./helpers { open_page }

with test_tabs

test "everything fits the window, with the controls clear of the board" {
  (width, height) = each((360, 640), (390, 800), (844, 390), (820, 1100), (1366, 650))
  tab = open_page("/?reef=24")
  tab.resize(width, height)
  expect not tab.overflows_horizontally(css("html"))
  board = tab.bounding_box(css(".board"))
  for control in tab.bounding_boxes(css("button, .tools label")) {
    expect not control.overlaps(board) and control.y + control.height <= F64(height)
  }
}

test "the right arrow is on the screen of a small phone that's on its side" {
  tab = open_page("/?reef=24")
  tab.resize(568, 320)
  arrow = tab.bounding_box("Current right")
  expect arrow.x + arrow.width <= 568.0
}

test "nothing spills out sideways, on either side of each width where the layout changes" {
  set_time_limit(120s)
  tab = open_page("/?reef=24")
  tab.click(each("Reefs", "How to play", "Hint"))
  var spills = List<Text>()
  for width in [320, 560, 561, 640, 720, 721, 900, 901] {
    for height in [320, 621, 701, 1000] {
      tab.resize(width, height)

      // The panel only has a box of its own when it's beside the board.
      is_beside = tab.bounding_box(css(".helm")).x > 0.0
      for box in ["html", "dialog", if is_beside { ".panel" } else { ".helm" }] {
        if tab.count(css(box)) > 0 and tab.overflows_horizontally(css(box)) {
          spills.push("{box} at {width} by {height}")
        }
      }
    }
  }

  expect spills == []
}

test "the switch is in the row that Hint is in, whatever the window" {
  tab = open_page("/?reef=24")
  for (width, height) in [(320, 568), (360, 640), (568, 320), (844, 390), (1366, 650)] {
    tab.resize(width, height)
    (hint, switch) = (tab.bounding_box("Hint"), tab.bounding_box(css(".tools label")))
    expect switch.y + switch.height <= hint.y + hint.height
      and switch.x + switch.width <= F64(width)
  }
}
