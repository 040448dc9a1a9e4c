// Which one of the wild reefs keeps its game and its dead ends.
import test_tabs { css }
import ./helpers {
  advice, covered, crossed, find_by_hint, moves, open_page, outcome, press_each, send, standing,
  take_out, undo_on_hint,
}

with test_tabs

test "of the wild reefs, only the one where a current was last sent keeps its game" {
  set_time_limit(120s)
  tab = open_page("/?reef=wild-0")
  send(tab, "left")
  tab.visit("/?reef=wild-44")
  tab.back()
  expect standing(tab) == "6 of 19, 5 tides left"

  tab.visit("/?reef=wild-44")
  send(tab, "up")
  tab.visit("/?reef=wild-0")
  expect standing(tab) == "3 of 19, 6 tides left"
  tab.visit("/?reef=wild-44")
  expect standing(tab) == "5 of 17, 5 tides left"
}

test "a current that's refused on one wild reef doesn't displace another" {
  set_time_limit(120s)
  earlier = open_page("/?reef=wild-44")
  send(earlier, "left")
  later = open_page("/?reef=wild-0")
  send(later, "left")
  send(earlier, "left")
  expect advice(earlier) == "No bare rock is in range going left, so no tide was spent."
  earlier.reload()
  later.reload()
  expect moves(later) == "left" and covered(later) == "6 of 19"
  expect moves(earlier) == "" and covered(earlier) == "3 of 17"
}

test "a won wild reef opens afresh, but what Undo leaves of it is kept" {
  set_time_limit(120s)
  tab = open_page("/?reef=wild-0")
  send(tab, "left right left down up")
  expect moves(open_page("/?reef=wild-0")) == ""
  tab.click("Undo")
  tab.reload()
  expect moves(tab) == "left right left down"
}

test "taking tides back on one wild reef doesn't displace another where a current was sent since" {
  set_time_limit(120s)
  (earlier, later) = (open_page("/?reef=wild-0"), open_page("/?reef=wild-44"))
  send(earlier, "left right left")
  send(later, "up")
  earlier.click("Undo")
  later.reload()
  expect moves(later) == "up"

  later.click("Restart")
  earlier.click("Undo")
  earlier.reload()
  expect moves(earlier) == ""
}

test "like Undo, it doesn't displace another wild reef where a current was sent since" {
  set_time_limit(120s)
  (earlier, later) = (open_page("/?reef=wild-0"), open_page("/?reef=wild-44"))
  send(earlier, "left right")
  send(later, "up")
  take_out(earlier, 1)
  later.reload()
  expect moves(earlier) == "right" and moves(later) == "up"
}

test "of the wild reefs, only the one that keeps its game keeps its dead ends" {
  set_time_limit(120s)
  tab = open_page("/?reef=3")
  find_by_hint(tab, "down")
  tab.visit("/?reef=wild-44")
  tab.press("l")
  send(tab, "down")
  expect advice(tab) == "1 rock can't be reached in time." and tab.count(css(".flagged")) == 0
  expect tab.name_of(css(".ocean")).contains("bare rock out of reach, water. At 2 m")
  tab.click("Undo")
  tab.visit("/?reef=wild-0")
  tab.visit("/?reef=wild-44")
  expect crossed(tab) == "down"

  tab.visit("/?reef=wild-0")
  send(tab, "left")
  tab.visit("/?reef=wild-44")
  expect crossed(tab) == ""
  send(tab, "up")
  tab.click("Undo")
  tab.reload()
  expect crossed(tab) == ""
  tab.visit("/?reef=3")
  expect crossed(tab) == "down"
}

test "a wild reef's pearl that comes of taking out a tide leaves no game, dead end or logbook" {
  set_time_limit(120s)
  tab = open_page("/?reef=wild-44")
  find_by_hint(tab, "down")
  expect crossed(tab) == "down"
  send(tab, "left up left right up down")
  take_out(tab, 1)
  expect moves(tab) == "up left right up down"
  expect outcome(tab) == ["Reef restored", "A pearl, for taking only 5 tides."]
  tab.reload()
  expect moves(tab) == "" and crossed(tab) == "" and tab.stored(:local, "logbook") is none
}

test "a wild reef that's displaced saves no dead end, until a current is sent there again" {
  set_time_limit(120s)
  (earlier, later) = (open_page("/?reef=wild-44"), open_page("/?reef=wild-0"))
  send(earlier, "down")
  send(later, "left")
  undo_on_hint(earlier)
  expect crossed(earlier) == "down" and earlier.stored_keys(:local) == ["game/wild"]
  later.reload()
  expect moves(later) == "left"

  send(earlier, "up")
  earlier.reload()
  earlier.click("Undo")
  expect crossed(earlier) == "down"
}

test "a wild reef saves what a pearl forgot again just if it takes its place back from another" {
  set_time_limit(120s)
  is_displaced = each(true, false)
  (idle, winner) = (open_page("/?reef=wild-44"), open_page("/?reef=wild-44"))
  press_each(idle, "l down left z z")
  press_each(winner, "up left right up down")
  expect not winner.stored_keys(:local).any(key => key.starts_with("dead-end/"))
  if is_displaced {
    winner.visit("/?reef=wild-0")
    winner.press("left")
  }

  idle.press("down")
  idle.reload()
  expect moves(idle) == "down" and crossed(idle).contains("left") == is_displaced
}
