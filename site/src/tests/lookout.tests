// The lookout's switch, and what the page says of its flags.
import test_tabs { BrowserTab, css }
import ./helpers { advice, moves, open_page, outcome, press_each, send }

with test_tabs

fn flagged_goals(tab: BrowserTab) -> List<Text> { tab.texts(css(".goal.flagged .name")) }

test "the lookout is off at first, is worked by its switch or by L, and is remembered" {
  tab = open_page("/?reef=3")
  expect not tab.is_checked("Lookout")
  tab.click("Lookout")
  tab.press("left")
  tab.visit("/?reef=3")
  expect tab.is_checked("Lookout") and moves(tab) == "left"
  tab.press("l")
  tab.reload()
  expect not tab.is_checked("Lookout")
}

test "the first flagged mark is named, and each is flagged in the goals" {
  tab = open_page("/?reef=24")
  send(tab, "right")
  expect flagged_goals(tab) == [] and advice(tab) == ""
  tab.press("l")
  expect flagged_goals(tab) == ["Staghorn", "Sea fan"]
  expect tab.texts(css(".goal .sr-only")) == ["out of reach", "out of reach"]
  expect advice(tab) == "Staghorn can't reach 1 m in time."
  expect not tab.name_of(css(".ocean")).contains("rock out of reach")
  tab.press("l")
  expect flagged_goals(tab) == [] and advice(tab) == ""
}

test "a hint, a refusal and a missed mark each come before the lookout's words" {
  tab = open_page("/?reef=3")
  tab.press("l")
  send(tab, "left left")
  expect advice(tab) == "Brain coral can't reach 2 m in time."
  tab.press("h")
  expect advice(tab) == "It can't be restored from here. Undo 1 tide."
  tab.press("right")
  expect advice(tab) == "No bare rock is in range going right, so no tide was spent."
  send(tab, "left")
  expect advice(tab) == "Brain coral has no rock left at 2 m." and flagged_goals(tab) == []
}

test "rocks are counted when no mark is flagged" {
  tab = open_page("/?reef=17")
  tab.press("l")
  send(tab, "up up up left")
  expect advice(tab) == "5 rocks can't be reached in time." and flagged_goals(tab) == []
}

test "nothing is flagged once the game is over" {
  tab = open_page("/?reef=4")
  tab.press("l")
  send(tab, "up down down left")
  expect flagged_goals(tab) == ["Brain coral"]
  send(tab, "up")
  expect flagged_goals(tab) == [] and outcome(tab)[0] == "The tides ran out"
}

test "the lookout works with no room to save, and with no notice" {
  tab = open_page("/?reef=4")
  send(tab, "up down down")
  tab.set_storage_full(true)
  tab.press("l")
  crowded = tab.screen()
  tab.set_storage_full(false)
  press_each(tab, "l l")
  expect flagged_goals(tab) == ["Brain coral"] and tab.screen() == crowded
}
