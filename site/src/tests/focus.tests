// Where the focus is when a game ends, which decides what the next Enter or Space does.
import test_tabs { css, wait }
import ./helpers {
  moves, open_page, outcome, picked, press_each, reef_name, spent_tide, standing,
  wait_for_still_water,
}

with test_tabs

test "a tide that's picked before a loss shows is taken out by the next Enter" {
  tab = open_page("/?reef=4")
  press_each(tab, "up down down left")
  tab.focus("Tide 1, up")
  press_each(tab, "up enter")
  expect outcome(tab) == []
  wait_for_still_water()
  expect outcome(tab)[0] == "The tides ran out"
  expect picked(tab) == "Tide 1, up" and tab.is_focused("Tide 1, up")
  tab.press("enter")
  expect moves(tab) == "down down left up" and standing(tab) == "8 of 10, 1 tide left"
}

test "a tide that's picked before a win shows is taken out by the next Space" {
  tab = open_page("/?reef=4")
  press_each(tab, "up left up down")
  tab.focus("Tide 1, up")
  press_each(tab, "down space")
  wait_for_still_water()
  expect outcome(tab)[0] == "Reef restored"
  tab.press("space")
  expect reef_name(tab) == "Little Arch" and moves(tab) == "left up down down"
  expect outcome(tab) == ["Reef restored", "A pearl, for taking only 4 tides."]
}

test "with nothing picked, Try again takes the focus from a tide" {
  tab = open_page("/?reef=4")
  press_each(tab, "up down down left")
  tab.focus("Tide 1, up")
  tab.press("up")
  wait_for_still_water()
  expect tab.is_focused("Try again")
}

// Each way that a game can end, which between them have each of the outcome's buttons.
table Ending | reef: Str | currents: Str             | button: Str {
  won        | "4"       | "up left up down down"    | "Next reef"
  won_wild   | "wild-0"  | "left right left down up" | "Find a wild reef"
  ran_out    | "4"       | "up down down left up"    | "Try again"
  misplaced  | "3"       | "left left left down"     | "Try again"
  stuck      | "wild-44" | "up left up down right"   | "Try again"
}

test "however a game ends under a pick, only the player moves the focus from then on" {
  set_time_limit(120s)
  ending = each(Ending.all)
  place = each(spent_tide(1), css(".tools button", text: "Undo"))
  tab = open_page("/?reef={ending.reef}")
  press_each(tab, ending.currents)
  tab.focus(place)
  tab.press("1")
  expect not tab.is_visible(ending.button)
  always(
    () => tab.is_focused(place),
    () => {
      wait_for_still_water()

      // None of these changes the game, though they move the pick and drop it.
      press_each(tab, "h l left 2 escape 1 escape")
      wait(1s)
    },
  )

  expect tab.is_visible(ending.button) and moves(tab) == ending.currents
}

test "however a game ends, its button takes the focus if the pick has been dropped by then" {
  set_time_limit(120s)
  ending = each(Ending.all)
  tab = open_page("/?reef={ending.reef}")
  press_each(tab, ending.currents)
  tab.focus(spent_tide(1))
  press_each(tab, "enter escape")
  wait_for_still_water()
  expect tab.is_focused(ending.button)
}

test "an outcome that comes of taking a tide out takes the focus, though the one before didn't" {
  (reef, currents, button) =
    each(("3", "left left down left", "Next reef"), ("5", "left up left right up", "Try again"))

  tab = open_page("/?reef={reef}")
  press_each(tab, "{currents} 1")
  wait_for_still_water()
  tab.press("1")
  expect tab.is_focused(button)
}
