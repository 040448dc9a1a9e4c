// Steps that the page tests share.
import test_tabs { BrowserTab, css, open_blank_tab, wait }
import ../rules/grid { Current }

// `prepare` sets up the tab's storage or its device, before the page loads.
pub fn open_prepared(address: Str, prepare: fn(BrowserTab)) -> BrowserTab {
  tab = open_blank_tab()

  // Every frame paints the whole canvas, so the tests take few of them.
  tab.set_frame_rate(5)
  prepare(tab)
  tab.visit(address)
  tab
}

pub fn open_page(address: Str) -> BrowserTab {
  open_prepared(address, _ => {})
}

// This is long enough for the larvae to land, and for any outcome to show.
pub fn wait_for_still_water() { wait(2s) }

// Clicks currents, as in "down left", and waits until the water is still.
pub fn send(tab: BrowserTab, currents: Str) {
  for current in currents.words() {
    name = "Current {current}"
    tab.click(if tab.is_visible(name) { name } else { "{name}, dead end" })
  }

  wait_for_still_water()
}

// Presses keys, as in "up left 1", with no wait.
pub fn press_each(tab: BrowserTab, keys: Str) {
  for key in keys.words() { tab.press(key) }
}

// Sends the current that each hint names, which mustn't be crossed.
pub fn follow_hints(tab: BrowserTab, tides: Int) {
  for _ in 0..tides {
    tab.click("Hint")
    tab.click(css(".aimed:not(.crossed)"))
  }

  wait_for_still_water()
}

// Takes the last tide back, once a hint has said that it lost the reef.
pub fn undo_on_hint(tab: BrowserTab) {
  tab.click("Hint")
  expect advice(tab) == "It can't be restored from here. Undo 1 tide."
  tab.click("Undo")
}

// Finds that the last of these currents leads to a dead end, and takes that one back.
pub fn find_by_hint(tab: BrowserTab, currents: Str) {
  send(tab, currents)
  undo_on_hint(tab)
}

pub fn tides_left(tab: BrowserTab) -> Text { tab.texts(css(".tides p")).join("") }

pub fn advice(tab: BrowserTab) -> Text { tab.texts(css(".advice")).join("") }

pub fn moves(tab: BrowserTab) -> Text { tab.texts(css(".tides .spent")).join(" ") }

// As in "6 of 8".
pub fn covered(tab: BrowserTab) -> Text { tab.texts(css(".cover strong")).join("") }

// As in "6 of 8, 2 tides left".
pub fn standing(tab: BrowserTab) -> Text { "{covered(tab)}, {tides_left(tab)}" }

// The button of a spent tide, counting from 1.
pub fn spent_tide(number: Int) -> Text { css(".tides li:nth-child({number}) button") }

pub fn take_out(tab: BrowserTab, number: Int) {
  for _ in 0..2 { tab.click(spent_tide(number)) }
}

// What a screen reader calls the picked tide, which is empty if there's none.
pub fn picked(tab: BrowserTab) -> Text {
  pressed = css(`.tides [aria-pressed="true"]`)
  if tab.count(pressed) == 0 { "" } else { tab.name_of(pressed) }
}

pub fn choose_reef(tab: BrowserTab, name: Str) {
  tab.click("Reefs")
  tab.click(name)
}

pub fn reef_name(tab: BrowserTab) -> Text { tab.texts(css(".title h2")).join("") }

pub fn caption(tab: BrowserTab) -> Text { tab.texts(css(".caption")).join("") }

pub fn outcome(tab: BrowserTab) -> List<Text> { tab.texts(css(".outcome h3, .outcome p")) }

pub fn tally(tab: BrowserTab) -> Text {
  tab.click("Reefs")
  words = tab.texts(css(".tally")).join("")
  tab.click("Close")
  words
}

// The name of the current that's previewed, which is empty if there's none.
pub fn previewed(tab: BrowserTab) -> Text {
  Current.all
    .map(current => current.name)
    .filter(name => tab.count(css(".{name}.aimed")) > 0)
    .join(" ")
}

// The names of the currents that show a cross, each of which a screen reader has to hear of too.
pub fn crossed(tab: BrowserTab) -> Text {
  names = Current.all.map(current => current.name)
  seen = names.filter(name => tab.is_visible(css(".currents .{name} .cross")))
  expect seen == names.filter(name => tab.is_visible("Current {name}, dead end"))
  seen.join(" ")
}
