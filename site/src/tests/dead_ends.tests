// How the player finds dead ends, and the crosses that they leave on the arrows.
import test_tabs
import ./helpers {
  advice, choose_reef, covered, crossed, moves, open_page, outcome, press_each, previewed, send,
}

with test_tabs

test "a position where something was flagged stays crossed once the lookout is off" {
  tab = open_page("/?reef=4")
  tab.press("l")
  send(tab, "up down down")
  expect advice(tab) == "Brain coral can't reach 4 m in time."
  tab.press("l")
  expect advice(tab) == ""
  tab.click("Undo")
  expect crossed(tab) == "down"
}

test "what's out of reach finds no dead end until the lookout is on, in this tab or another" {
  tab = open_page("/?reef=4")
  send(tab, "up down down")
  tab.click("Undo")
  expect crossed(tab) == ""
  send(tab, "down")
  if each(true, false) { tab.press("l") } else { tab.store(:local, "is_lookout_on", "true") }
  tab.click("Undo")
  expect crossed(tab) == "down"
}

test "a missed mark and a lost game are dead ends, and so is a position that leads only to them" {
  tab = open_page("/?reef=3")
  send(tab, "left left left")
  expect advice(tab) == "Brain coral has no rock left at 2 m."
  tab.click("Undo")
  expect crossed(tab) == "left" and advice(tab) == ""
  send(tab, "down left")
  expect outcome(tab)[0] == "Covered, but not quite"
  for _ in 0..2 { tab.click("Undo") }
  expect crossed(tab) == "left down" and advice(tab) == "Every current from here is a dead end."
  tab.click("Undo")
  expect crossed(tab) == "left"
  tab.click("Hint")
  expect advice(tab) == "Try sending the current down."
}

test "a hint finds each position that it would take back, whatever order of currents leads there" {
  tab = open_page("/?reef=4")
  send(tab, "up down left")
  tab.click("Hint")
  expect advice(tab) == "It can't be restored from here. Undo 2 tides."
  tab.click("Restart")
  expect crossed(tab) == ""
  send(tab, "down")
  expect crossed(tab) == "up"
  tab.hover("Current up, dead end")
  expect previewed(tab) == "up"
  send(tab, "up")
  expect moves(tab) == "down up" and crossed(tab) == "left"
}

test "a lost game counts even if it's undone before its outcome shows, and outlasts Try again" {
  tab = open_page("/?reef=4")
  press_each(tab, "up down down left up z")
  expect crossed(tab) == "up"
  send(tab, "up")
  tab.click("Try again")
  send(tab, "up down down left")
  expect crossed(tab) == "up"
}

test "a game that opens on a dead end finds it" {
  tab = open_page("/?reef=4")
  tab.store(:local, "game/3", `{"reef":"3","moves":["left","left","left"]}`)
  if each(true, false) { tab.visit("/?reef=3") } else { choose_reef(tab, "The Race") }

  tab.click("Undo")
  expect crossed(tab) == "left"
}

test "a stuck game is a dead end, and so is each position that leads only to it" {
  set_time_limit(120s)
  tab = open_page("/?reef=wild-44")
  send(tab, "up left up down right")
  tab.reload()
  expect outcome(tab)[0] == "The reef can't spread"
  tab.click("Undo")
  expect crossed(tab) == "right" and advice(tab) == "Every current from here is a dead end."
  tab.click("Undo")
  expect crossed(tab) == "down" and advice(tab) == ""
}

test "a hint in a stuck game finds each position that it would take back, and no earlier one" {
  set_time_limit(120s)
  tab = open_page("/?reef=wild-44")
  send(tab, "up left up down right")
  tab.click("Hint")
  expect outcome(tab) == ["The reef can't spread", "It can't be restored from here. Undo 2 tides."]
  for _ in 0..3 { tab.click("Undo") }
  expect moves(tab) == "up left" and covered(tab) == "7 of 17" and crossed(tab) == "down"
}
