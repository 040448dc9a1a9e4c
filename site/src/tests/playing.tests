// Sending currents and taking them back, and each way that a game can end.
import test_tabs { css }
import ./helpers { advice, covered, moves, open_page, outcome, send, tides_left }

with test_tabs

test "the goals and the tides follow the game to its end" {
  tab = open_page("/")
  expect tab.texts(css(".goal")) == ["Brain coral range 1 to 4 m", "Staghorn range 2 to 2 m"]
  expect covered(tab) == "2 of 12"
  expect tides_left(tab) == "4 tides left"
  expect tab.count(css(".tides li")) == 4 and tab.count(css(".tides .spare")) == 1

  send(tab, "down left")
  expect tab.texts(css(".goal .sr-only")) == ["reached", "reached"]
  expect covered(tab) == "8 of 12"
  expect moves(tab) == "down left"
  expect tides_left(tab) == "2 tides left"

  send(tab, "right")
  expect tab.is_visible("Reef restored") and tides_left(tab) == "1 tide left"
}

test "a current that reaches nothing says so, and costs nothing" {
  tab = open_page("/")
  send(tab, "up")
  expect advice(tab) == "No bare rock is in range going up, so no tide was spent."
  expect tides_left(tab) == "4 tides left"
  send(tab, "down")
  expect advice(tab) == ""
}

test "Undo takes back one tide, and Restart takes back all" {
  tab = open_page("/")
  expect tab.is_disabled("Undo") and tab.is_disabled("Restart")
  send(tab, "left right down")
  tab.click("Undo")
  expect covered(tab) == "6 of 12" and not tab.is_visible("Reef restored")
  tab.click("Restart")
  expect covered(tab) == "2 of 12" and tides_left(tab) == "4 tides left"
}

test "a second click on the last current does nothing" {
  tab = open_page("/")
  send(tab, "left right down down")
  expect tab.is_visible("Reef restored") and tides_left(tab) == "1 tide left"
}

test "using the spare tide restores the reef, but earns no pearl" {
  tab = open_page("/?reef=3")
  send(tab, "left down down left")
  expect outcome(tab) == ["Reef restored", "It took 4 tides. Do it in 3 for a pearl."]
}

test "a mark that can't be reached any more is pointed out" {
  tab = open_page("/?reef=3")
  send(tab, "left left")
  expect advice(tab) == ""
  send(tab, "left")
  expect advice(tab) == "Brain coral has no rock left at 2 m."
  expect tab.texts(css(".goal.missed .name")) == ["Brain coral"]
  send(tab, "down")
  expect outcome(tab) == ["Covered, but not quite", "Brain coral has no rock left at 2 m."]
}

test "when the tides run out, the player can try again" {
  tab = open_page("/?reef=4")
  send(tab, "up down down left up")
  expect outcome(tab) == ["The tides ran out", "2 rocks are still bare."]
  tab.click("Try again")
  expect moves(tab) == "" and tab.is_visible("Current up")
}

test "a reef that can't spread is a lost game, which is kept until Try again" {
  set_time_limit(120s)
  tab = open_page("/?reef=wild-44")
  send(tab, "up left up down right")
  expect outcome(tab) == ["The reef can't spread", "1 rock is still bare."]
  tab.reload()
  tab.press("left")
  expect outcome(tab) == ["The reef can't spread", "1 rock is still bare."]
  expect tides_left(tab) == "1 tide left"
  tab.click("Try again")
  expect moves(tab) == "" and tab.is_visible("Current up")
}
