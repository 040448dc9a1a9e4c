// What one Escape does to a pick, wherever the pointer and the focus are.
import test_tabs { BrowserTab, css, role, wait }
import ./helpers { moves, open_prepared, picked, press_each }

with test_tabs

// These tests wait for many tooltips, and look at no frame.
fn open_with_two_tides() -> BrowserTab {
  tab = open_prepared("/?reef=4", blank => blank.set_frame_rate(1))
  press_each(tab, "up left")
  tab
}

// One control of each kind, and all that have tooltips.
fn controls() -> List<Text> {
  buttons = ["Reefs", "Turn sound off", "How to play", "Tide 1, up", "Current down", "Undo"]
  buttons.map(name => role(:button, name)) + [role(:switch)]
}

test "one Escape drops the pick, whichever controls have the pointer and the focus" {
  set_time_limit(120s)
  pointed = each(controls())
  tab = open_with_two_tides()
  for focused in controls() {
    tab.press("1")
    tab.hover(css(".board"))
    tab.focus(focused)
    tab.hover(pointed)
    wait(400ms)
    expect picked(tab) == "Tide 1, up"
    tab.press("escape")
    expect (focused, picked(tab)) == (focused, "")
  }

  expect moves(tab) == "up left"
}

test "in a dialog, one Escape closes it and leaves the pick, even if it's held" {
  set_time_limit(120s)
  tab = open_with_two_tides()
  tab.press("1")
  for opener in ["Reefs", "How to play"] {
    for pointed in controls() {
      tab.hover(pointed)
      tab.press_in(role(:button, opener), "enter")
      wait(400ms)
      expect tab.count(css("dialog")) == 1
      tab.key_down("escape")
      expect (opener, pointed, tab.count(css("dialog"))) == (opener, pointed, 0)
      for _ in 0..2 { tab.key_repeat("escape") }
      tab.key_up("escape")
      expect picked(tab) == "Tide 1, up"
    }
  }
}
