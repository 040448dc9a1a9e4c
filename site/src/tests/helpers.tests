// Steps that the page tests share.
import test_tabs { BrowserTab, css, open_blank_tab, wait }
import ../rules/grid { Current }

// Every frame paints the whole canvas, so the tests take few of them.
pub fn open_page(address: Str) -> BrowserTab {
  tab = open_blank_tab()
  tab.set_frame_rate(5)
  tab.visit(address)
  tab
}

// Clicks currents, as in "down left", and waits until the water is still.
pub fn send(tab: BrowserTab, currents: Str) {
  for current in currents.words() {
    name = "Current {current}"
    tab.click(if tab.is_visible(name) { name } else { "{name}, dead end" })
  }

  wait(2s)
}

// Presses keys, as in "up left 1", with no wait.
pub fn press_each(tab: BrowserTab, keys: Str) {
  for key in keys.words() { tab.press(key) }
}

pub fn tides_left(tab: BrowserTab) -> Text { tab.texts(css(".tides p")).join("") }

pub fn advice(tab: BrowserTab) -> Text { tab.texts(css(".advice")).join("") }

pub fn moves(tab: BrowserTab) -> Text { tab.texts(css(".tides .spent")).join(" ") }

// As in "6 of 8, 2 tides left".
pub fn standing(tab: BrowserTab) -> Text {
  "{tab.texts(css(".cover strong")).join("")}, {tides_left(tab)}"
}

// The button of a spent tide, counting from 1.
pub fn spent_tide(number: Int) -> Text { css(".tides li:nth-child({number}) button") }

pub fn take_out(tab: BrowserTab, number: Int) {
  for _ in 0..2 { tab.click(spent_tide(number)) }
}

// What a screen reader calls the picked tide, which is empty if there's none.
pub fn picked(tab: BrowserTab) -> Text {
  pressed = css(`.tides [aria-pressed="true"]`)
  if tab.count(pressed) == 0 { "" } else { tab.name_of(pressed) }
}

pub fn choose_reef(tab: BrowserTab, name: Str) {
  tab.click("Reefs")
  tab.click(name)
}

pub fn reef_name(tab: BrowserTab) -> Text { tab.texts(css(".title h2")).join("") }

pub fn outcome(tab: BrowserTab) -> List<Text> { tab.texts(css(".outcome h3, .outcome p")) }

pub fn tally(tab: BrowserTab) -> Text {
  tab.click("Reefs")
  words = tab.texts(css(".tally")).join("")
  tab.click("Close")
  words
}

// The name of the current that's previewed, which is empty if there's none.
pub fn previewed(tab: BrowserTab) -> Text {
  Current.all
    .map(current => current.name)
    .filter(name => tab.count(css(".{name}.aimed")) > 0)
    .join(" ")
}

// The names of the currents that show a cross, each of which a screen reader has to hear of too.
pub fn crossed(tab: BrowserTab) -> Text {
  names = Current.all.map(current => current.name)
  seen = names.filter(name => tab.is_visible(css(".currents .{name} .cross")))
  expect seen == names.filter(name => tab.is_visible("Current {name}, dead end"))
  seen.join(" ")
}
