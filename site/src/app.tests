// The page as a whole. tests/ has a file for each of its topics.
import test_tabs
import ./tests/helpers { open_page, outcome, press_each, reef_name, wait_for_still_water }

with test_tabs

test "README.md's first game goes as it says" {
  tab = open_page("/?reef=1")
  expect reef_name(tab) == "First Light"
  press_each(tab, "down left right")
  wait_for_still_water()
  expect outcome(tab) == ["Reef restored", "A pearl, for taking only 3 tides."]
  expect tab.is_visible("Next reef")
}

test "nothing that's clicked or pressed at random breaks the page" {
  set_time_limit(120s)
  open_page("/?reef=3").run_random_steps(60)
}
