// What becomes of a game when a tide is taken out of it.
import test_tabs
import ./helpers {
  advice, crossed, moves, open_page, outcome, picked, press_each, send, spent_tide, standing,
  take_out, tally, tides_left,
}

with test_tabs

test "a win on the spare tide becomes a pearl once the needless tide is clicked twice" {
  tab = open_page("/?reef=4")
  send(tab, "up left up down down")
  expect outcome(tab) == ["Reef restored", "It took 5 tides. Do it in 4 for a pearl."]
  tab.click(spent_tide(1))
  expect picked(tab) == "Tide 1, up" and tides_left(tab) == "0 tides left"
  tab.click(spent_tide(1))
  expect moves(tab) == "left up down down" and picked(tab) == ""
  expect outcome(tab) == ["Reef restored", "A pearl, for taking only 4 tides."]
  tab.reload()
  expect moves(tab) == "" and tally(tab) == "1 of 24 restored · 1 pearl"
}

test "taking a tide out of a pearl lets play go on, and keeps the pearl" {
  tab = open_page("/?reef=1")
  send(tab, "down left right")
  take_out(tab, 2)
  expect moves(tab) == "down right" and standing(tab) == "8 of 12, 2 tides left"
  expect tab.is_visible("Current left") and tally(tab) == "1 of 24 restored · 1 pearl"
  tab.reload()
  expect moves(tab) == "down right" and tally(tab) == "1 of 24 restored · 1 pearl"
}

test "a lost game can become a win, whose pearl forgets the reef's dead ends" {
  tab = open_page("/?reef=3")
  send(tab, "left left down left")
  expect outcome(tab)[0] == "Covered, but not quite"
  expect tab.stored_keys(:local).any(key => key.starts_with("dead-end/3/"))
  take_out(tab, 1)
  expect outcome(tab) == ["Reef restored", "A pearl, for taking only 3 tides."]
  expect tab.stored_keys(:local) == ["logbook"] and tally(tab) == "1 of 24 restored · 1 pearl"
}

test "a win can become a loss, which shows at once and is kept, and the win stays logged" {
  tab = open_page("/?reef=5")
  press_each(tab, "left up left right up")
  logbook = tab.stored(:local, "logbook")
  expect outcome(tab) == [] and logbook is not none
  take_out(tab, 1)
  expect outcome(tab)[0] == "Covered, but not quite" and tides_left(tab) == "1 tide left"
  tab.reload()
  expect moves(tab) == "up left right up" and outcome(tab)[0] == "Covered, but not quite"
  expect tab.stored(:local, "logbook") == logbook
}

test "a later current that would now settle nothing goes too, and what's left outlasts a reload" {
  tab = open_page("/?reef=4")
  send(tab, "up left up down down")
  take_out(tab, 2)
  expect moves(tab) == "up down down" and standing(tab) == "5 of 10, 2 tides left"
  tab.reload()
  expect moves(tab) == "up down down"
}

test "taking out the only tide forgets the game" {
  tab = open_page("/?reef=1")
  send(tab, "down")
  take_out(tab, 1)
  expect standing(tab) == "2 of 12, 4 tides left" and tab.stored_keys(:local) == []
}

test "only where the game ends up is found to be a dead end" {
  set_time_limit(120s)
  tab = open_page("/?reef=wild-44")
  tab.press("l")
  send(tab, "up down left")
  take_out(tab, 1)
  expect moves(tab) == "down left" and standing(tab) == "5 of 17, 4 tides left"
  expect advice(tab) == "1 rock can't be reached in time."
  tab.click("Restart")
  expect crossed(tab) == ""
  send(tab, "down")
  expect crossed(tab) == "left up"
}

test "taking a tide out of a stuck game shows the crosses for where it ends up" {
  set_time_limit(120s)
  tab = open_page("/?reef=wild-44")
  send(tab, "up left up down right")
  expect outcome(tab)[0] == "The reef can't spread"
  take_out(tab, 3)
  expect moves(tab) == "up left down right" and standing(tab) == "11 of 17, 2 tides left"
  expect crossed(tab) == "up" and advice(tab) == "Every current from here is a dead end."
}

test "a number key takes a tide out of a lost game, and Undo doesn't bring it back" {
  tab = open_page("/?reef=4")
  send(tab, "up down down left up")
  expect outcome(tab)[0] == "The tides ran out"
  press_each(tab, "1 1")
  expect tab.is_visible("Current left") and outcome(tab) == []
  expect moves(tab) == "down down left up" and standing(tab) == "8 of 10, 1 tide left"
  tab.reload()
  expect moves(tab) == "down down left up" and standing(tab) == "8 of 10, 1 tide left"
  tab.click("Undo")
  expect moves(tab) == "down down left" and standing(tab) == "6 of 10, 2 tides left"
}
