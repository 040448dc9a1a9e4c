// Opening the reef that's already open.
import test_tabs
import ./helpers { choose_reef, crossed, moves, open_page, outcome, send, standing, tally }

with test_tabs

test "choosing the open reef finds another tab's game and dead ends, and closing Reefs doesn't" {
  set_time_limit(120s)
  (first, second) = (open_page("/?reef=4"), open_page("/?reef=4"))
  send(second, "up down down left up")
  second.click("Undo")
  first.click("Reefs")
  first.click("Close")
  expect moves(first) == ""
  choose_reef(first, "Little Arch")
  expect moves(first) == "up down down left" and standing(first) == "7 of 10, 1 tide left"
  expect crossed(first) == "up"
}

test "choosing a reef that's just been won opens it afresh, and keeps its pearl" {
  tab = open_page("/?reef=1")
  send(tab, "down left right")
  choose_reef(tab, "First Light restored, with a pearl")
  expect moves(tab) == "" and standing(tab) == "2 of 12, 4 tides left" and outcome(tab) == []
  expect tally(tab) == "1 of 24 restored · 1 pearl"
}
