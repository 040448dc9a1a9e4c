import test_tabs { css }
import ./helpers { advice, covered, moves, open_page, send, tides_left }

with test_tabs

test "the goals and the tides follow the game to its end" {
  tab = open_page("/")
  expect tab.texts(css(".goal")) == ["Brain coral range 1 to 4 m", "Staghorn range 2 to 2 m"]
  expect covered(tab) == "2 of 12"
  expect tides_left(tab) == "4 tides left"
  expect tab.count(css(".tides li")) == 4 and tab.count(css(".tides .spare")) == 1

  send(tab, "down left")
  expect tab.texts(css(".goal .sr-only")) == ["reached", "reached"]
  expect covered(tab) == "8 of 12"
  expect moves(tab) == "down left"
  expect tides_left(tab) == "2 tides left"

  send(tab, "right")
  expect tab.is_visible("Reef restored") and tides_left(tab) == "1 tide left"
}

test "a current that reaches nothing says so, and costs nothing" {
  tab = open_page("/")
  send(tab, "up")
  expect advice(tab) == "No bare rock is in range going up, so no tide was spent."
  expect tides_left(tab) == "4 tides left"
  send(tab, "down")
  expect advice(tab) == ""
}

test "Undo takes back one tide, and Restart takes back all" {
  tab = open_page("/")
  expect tab.is_disabled("Undo") and tab.is_disabled("Restart")
  send(tab, "left right down")
  tab.click("Undo")
  expect covered(tab) == "6 of 12" and not tab.is_visible("Reef restored")
  tab.click("Restart")
  expect covered(tab) == "2 of 12" and tides_left(tab) == "4 tides left"
}

test "a second click on the last current does nothing" {
  tab = open_page("/")
  send(tab, "left right down down")
  expect tab.is_visible("Reef restored") and tides_left(tab) == "1 tide left"
}

test "the sound stays off after a reload" {
  tab = open_page("/")
  tab.click("Turn sound off")
  tab.reload()
  send(tab, "down")
  expect tab.is_visible("Turn sound on") and tides_left(tab) == "3 tides left"
}

test "nothing that's clicked or pressed at random breaks the page" {
  set_time_limit(120s)
  open_page("/?reef=3").run_random_steps(60)
}
