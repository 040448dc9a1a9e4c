// Where the focus is when a game ends, which decides what the next Enter or Space does.
import test_tabs { wait }
import ./helpers { moves, open_page, outcome, picked, press_each, reef_name, standing }

with test_tabs

test "a tide that's picked before a loss shows is taken out by the next Enter" {
  tab = open_page("/?reef=4")
  press_each(tab, "up down down left")
  tab.focus("Tide 1, up")
  press_each(tab, "up enter")
  expect outcome(tab) == []
  wait(2s)
  expect outcome(tab)[0] == "The tides ran out"
  expect picked(tab) == "Tide 1, up" and tab.is_focused("Tide 1, up")
  tab.press("enter")
  expect moves(tab) == "down down left up" and standing(tab) == "8 of 10, 1 tide left"
}

test "a tide that's picked before a win shows is taken out by the next Space" {
  tab = open_page("/?reef=4")
  press_each(tab, "up left up down")
  tab.focus("Tide 1, up")
  press_each(tab, "down space")
  wait(2s)
  expect outcome(tab)[0] == "Reef restored"
  tab.press("space")
  expect reef_name(tab) == "Little Arch" and moves(tab) == "left up down down"
  expect outcome(tab) == ["Reef restored", "A pearl, for taking only 4 tides."]
}

test "with nothing picked, Try again takes the focus from a tide" {
  tab = open_page("/?reef=4")
  press_each(tab, "up down down left")
  tab.focus("Tide 1, up")
  tab.press("up")
  wait(2s)
  expect tab.is_focused("Try again")
}
