// Picking a tide by each kind of press, and what keeps or drops the pick.
import test_tabs { css, role, wait }
import ./helpers {
  advice, choose_reef, moves, open_page, open_prepared, outcome, picked, press_each, previewed,
  send, spent_tide, standing,
}

with test_tabs

test "a number key takes a tide out of a lost game, and Undo doesn't bring it back" {
  tab = open_page("/?reef=4")
  send(tab, "up down down left up")
  expect outcome(tab)[0] == "The tides ran out"
  press_each(tab, "1 1")
  expect tab.is_visible("Current left") and outcome(tab) == []
  expect moves(tab) == "down down left up" and standing(tab) == "8 of 10, 1 tide left"
  tab.reload()
  expect moves(tab) == "down down left up" and standing(tab) == "8 of 10, 1 tide left"
  tab.click("Undo")
  expect moves(tab) == "down down left" and standing(tab) == "6 of 10, 2 tides left"
}

test "another spent tide moves the pick, Escape drops it, and an unspent tide does nothing" {
  set_time_limit(120s)
  tab = open_page("/?reef=24")
  send(tab, "right up left left")
  expect standing(tab) == "24 of 41, 4 tides left"
  press_each(tab, "1 2 escape")
  expect picked(tab) == ""
  press_each(tab, "2 7")
  tab.click(css(".tides li:nth-child(6)"))
  expect moves(tab) == "right up left left" and picked(tab) == "Tide 2, up"
  tab.press("2")
  expect moves(tab) == "right left left" and standing(tab) == "12 of 41, 5 tides left"
  expect picked(tab) == ""
}

test "each tide of the longest game has its number key" {
  set_time_limit(120s)
  tab = open_page("/?reef=24")
  press_each(tab, "up left left left up up left down")
  for index, current in moves(tab).words().list() {
    tab.press("{index + 1}")
    expect picked(tab) == "Tide {index + 1}, {current}"
  }

  press_each(tab, "9 0 ctrl+8")
  expect picked(tab) == "Tide 8, down"
}

test "sending a current drops the pick, and a hint stays until a tide is taken out" {
  tab = open_page("/?reef=4")
  send(tab, "up left")
  tab.press("1")
  expect picked(tab) == "Tide 1, up"
  send(tab, "up")
  expect picked(tab) == ""
  tab.click("Hint")
  expect advice(tab) == "Try sending the current down."
  tab.press("1")
  expect advice(tab) == "Try sending the current down." and previewed(tab) == "down"
  tab.press("1")
  expect advice(tab) == "" and previewed(tab) == ""
  expect moves(tab) == "left up" and standing(tab) == "6 of 10, 3 tides left"
}

test "a refused current, a preview, a hint, the lookout and closing a dialog all leave the pick" {
  tab = open_page("/?reef=4")
  press_each(tab, "up 1 up shift+left h l")
  tab.click("How to play")
  expect tab.is_visible("Taking out a tide")
  press_each(tab, "1 escape")
  expect tab.count(css("dialog")) == 0 and moves(tab) == "up" and picked(tab) == "Tide 1, up"
}

test "an Escape that hides a tooltip drops the pick too, and one that closes a dialog doesn't" {
  tab = open_page("/?reef=4")
  press_each(tab, "up left")
  tab.click("Turn sound off")
  press_each(tab, "1 escape 1")
  expect moves(tab) == "up left" and picked(tab) == "Tide 1, up"
  tab.click("How to play")
  tab.press("escape")
  expect tab.count(css("dialog")) == 0 and picked(tab) == "Tide 1, up"
  tab.hover("Hint")
  tab.hover("How to play")
  wait(1s)
  expect tab.is_visible(role(:tooltip))
  tab.press("escape")
  expect not tab.is_visible(role(:tooltip)) and picked(tab) == ""
}

test "Undo, a reload and opening a reef each drop the pick, even if it's the same reef" {
  set_time_limit(120s)
  tab = open_page("/?reef=4")
  press_each(tab, "up left 1")
  match each("undo", "reload", "Little Arch", "The Race") {
    "undo" => tab.press("z")
    "reload" => tab.reload()
    name => {
      choose_reef(tab, name)
      if name == "The Race" { tab.back() }
    }
  }

  expect moves(tab).starts_with("up") and picked(tab) == ""
}

test "a double click is two presses" {
  tab = open_page("/?reef=4")
  press_each(tab, "up left up")
  tab.double_click(spent_tide(1))
  expect moves(tab) == "left up" and picked(tab) == ""
}

test "a held key counts once" {
  key = each("1", "enter", "space")
  tab = open_page("/?reef=4")
  press_each(tab, "up left up")
  tab.focus(spent_tide(1))
  for after in [("up left up", "Tide 1, up"), ("left up", "")] {
    tab.key_down(key)
    for _ in 0..3 { tab.key_repeat(key) }
    tab.key_up(key)
    expect (moves(tab), picked(tab)) == after
  }
}

test "an Enter that's held after taking a tide out doesn't go on to press Next reef" {
  tab = open_page("/?reef=3")
  send(tab, "left left down left")
  tab.press_in(spent_tide(1), "enter")
  tab.key_down("enter")
  expect tab.is_focused("Next reef")
  tab.key_repeat("enter")
  tab.key_up("enter")
  expect tab.address() == "/?reef=3"
  tab.press("enter")
  expect tab.address() == "/?reef=4"
}

test "Tab reaches each spent tide, which says its number, its current and whether it's picked" {
  tab = open_page("/?reef=4")
  press_each(tab, "up left 2")
  tab.focus("How to play")
  for (name, is_picked) in [("Tide 1, up", false), ("Tide 2, left", true)] {
    tab.press("tab")
    expect tab.is_focused(name) and tab.attribute(name, "aria-pressed") == some("{is_picked}")
    expect (tab.attribute(name, "aria-description") is not none) == is_picked
  }

  // The focus outlives its button, and there's no unspent tide for it to stop at.
  tab.press("enter")
  expect moves(tab) == "up" and tab.is_focused(css(".tides ol"))
  press_each(tab, "tab tab")
  expect tab.is_focused("Current left")
}

test "on a phone, taps take a tide out, and neither spent tides nor a pick need more room" {
  set_time_limit(120s)
  (width, height) = each((320, 568), (360, 640), (568, 320))
  tab = open_prepared("/?reef=24", blank => {
    blank.set_frame_rate(2)
    blank.add_touch_screen()
  })

  tab.resize(width, height)
  tab.press("right")
  tab.tap(spent_tide(1))
  expect picked(tab) == "Tide 1, right" and not tab.overflows_horizontally(css("html"))
  expect tab.bounding_box(spent_tide(1)) == tab.bounding_box(css(".tides .spent"))
  heights = [".tides", ".stage"].map(part => tab.bounding_box(css(part)).height)
  tab.tap(spent_tide(1))
  wait(1s)
  expect moves(tab) == ""
  expect heights == [".tides", ".stage"].map(part => tab.bounding_box(css(part)).height)
}
