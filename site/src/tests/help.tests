// What How to play says.
import test_tabs { css }
import ./helpers { open_page }

with test_tabs

test "the help gives each kind's range" {
  tab = open_page("/")
  tab.click("How to play")
  expect tab.texts(css(".ranges li"))
    == ["Brain coral 1 space", "Staghorn 2 spaces", "Sea fan 3 spaces", "Organ pipe 4 spaces"]
  tab.click("Close")
  expect tab.count(css(".ranges")) == 0
}

test "the help explains flags and crosses, and lists the lookout's key" {
  tab = open_page("/")
  tab.click("How to play")
  for words in ["out of reach", "dead end"] { expect tab.has_text(css(".help p"), words) }
  expect tab.has_text(css(".help dl"), "Lookout")
}

test "the help lists the keys, with one line for all the tides' numbers" {
  tab = open_page("/")
  tab.click("How to play")
  expect tab.texts(css(".help dt, .help dd")).chunks(2).map(line => line.join(": ")) == [
    "Current left: ←",
    "Current up: ↑",
    "Current down: ↓",
    "Current right: →",
    "Preview, with any arrow: Shift →",
    "Undo: Z",
    "Restart: R",
    "Hint: H",
    "Lookout: L",
    "Press a tide, by its number: 1",
    "Drop the pick: Esc",
  ]
}
