// Keys, drags and touches.
import test_tabs { css }
import ./helpers { moves, open_page, press_each }

with test_tabs

test "the arrow keys send currents, Z undoes and R restarts" {
  tab = open_page("/")
  press_each(tab, "right down left")
  expect moves(tab) == "right down left"
  tab.press("z")
  expect moves(tab) == "right down"
  tab.press("ctrl+z")
  expect moves(tab) == "right"
  tab.press("r")
  expect moves(tab) == ""
}

test "Shift with an arrow previews a current, until Shift is let go" {
  tab = open_page("/")
  tab.key_down("shift")
  for key in ["left", "up", "right", "down"] {
    tab.press(key)
    expect tab.is_visible(css(".{key}.aimed")) and moves(tab) == ""
  }

  tab.key_up("shift")
  expect tab.count(css(".aimed")) == 0
}

test "a drag previews a current, and letting go sends it" {
  tab = open_page("/")
  tab.point_at(css(".board"), 300.0, 300.0)
  tab.pointer_down()
  tab.point_at(css(".board"), 220.0, 310.0)
  expect tab.is_visible(css(".left.aimed")) and moves(tab) == ""
  tab.pointer_up()
  expect moves(tab) == "left"
}

test "a drag that goes back to where it began sends nothing" {
  tab = open_page("/")
  tab.point_at(css(".board"), 300.0, 300.0)
  tab.pointer_down()
  tab.point_at(css(".board"), 400.0, 300.0)
  tab.point_at(css(".board"), 305.0, 300.0)
  tab.pointer_up()
  expect moves(tab) == "" and tab.count(css(".aimed")) == 0
}

test "a drag with Control held, which opens a menu on a Mac, sends nothing" {
  tab = open_page("/")
  tab.key_down("ctrl")
  tab.point_at(css(".board"), 300.0, 300.0)
  tab.pointer_down()
  tab.point_at(css(".board"), 220.0, 310.0)
  tab.pointer_up()
  expect moves(tab) == ""
}

test "an interrupted swipe sends nothing, and the next one works" {
  tab = open_page("/")
  tab.finger_down(css(".board"), 300.0, 300.0)
  tab.finger_move(css(".board"), 400.0, 300.0)
  tab.cancel_touch()
  expect moves(tab) == "" and tab.count(css(".aimed")) == 0
  tab.finger_down(css(".board"), 300.0, 300.0)
  tab.finger_move(css(".board"), 300.0, 400.0)
  tab.finger_up()
  expect moves(tab) == "down"
}

test "a second finger doesn't disturb a swipe" {
  tab = open_page("/")
  tab.finger_down(css(".board"), 300.0, 300.0)
  tab.finger_down(css(".board"), 100.0, 300.0, finger: 2)
  tab.finger_up(finger: 2)
  expect moves(tab) == ""
  tab.finger_move(css(".board"), 400.0, 300.0)
  tab.finger_up()
  expect moves(tab) == "right"
}

test "an arrow key that's held down spends one tide" {
  tab = open_page("/?reef=3")
  tab.key_down("left")
  tab.key_repeat("left")
  tab.key_up("left")
  expect moves(tab) == "left"
}
