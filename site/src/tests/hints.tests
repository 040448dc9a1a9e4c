// What a hint says and previews, and how long it lasts.
import test_tabs { css }
import ./helpers { advice, follow_hints, moves, open_page, previewed, send }

with test_tabs

const welcome = "Pick an arrow, or swipe across the reef."

test "a hint names a current and previews it, without sending it" {
  tab = open_page("/?reef=3")
  tab.click("Hint")
  expect advice(tab) == "Try sending the current left."
  expect tab.is_visible(css(".left.aimed")) and moves(tab) == ""
  send(tab, "left")
  expect advice(tab) == ""
}

test "a hint says how far to undo, even once the game is lost" {
  tab = open_page("/?reef=3")
  send(tab, "left left")
  tab.press("h")
  expect advice(tab) == "It can't be restored from here. Undo 1 tide."
  send(tab, "left down")
  tab.click("Hint")
  expect tab.texts(css(".outcome p")) == ["It can't be restored from here. Undo 3 tides."]
}

test "a hint and its preview go when the reef changes" {
  tab = open_page("/?reef=3")
  send(tab, "left down")
  tab.press("h")
  expect advice(tab) == "Try sending the current left." and tab.count(css(".aimed")) == 1
  tab.press("z")
  expect advice(tab) == "" and tab.count(css(".aimed")) == 0

  tab.press("h")
  expect advice(tab) == "Try sending the current down." and tab.count(css(".aimed")) == 1
  tab.press("r")
  expect advice(tab) == welcome and tab.count(css(".aimed")) == 0

  tab.click("Hint")
  tab.click("Reefs")
  expect advice(tab) == "Try sending the current left." and tab.count(css(".aimed")) == 1
  tab.click("Little Arch")
  expect advice(tab) == welcome and tab.count(css(".aimed")) == 0
}

test "a hint's preview lasts just as long as its words, and gives way to the player's own" {
  tab = open_page("/?reef=3")
  tab.press("h")
  tab.key_down("shift")
  tab.press("tab")
  tab.key_up("shift")
  expect advice(tab) == "Try sending the current left." and previewed(tab) == "left"
  tab.hover("Current down")
  expect previewed(tab) == "down"
  tab.hover("Hint")
  expect previewed(tab) == "left"
  tab.press("right")
  expect advice(tab) == "No bare rock is in range going right, so no tide was spent."
  expect previewed(tab) == ""
}

test "hints alone restore the last and largest reef" {
  tab = open_page("/?reef=24")
  follow_hints(tab, 7)
  expect tab.is_visible("Reef restored") and tab.is_disabled("Hint")
}
