// Which current is previewed, when hints, the pointer, swipes and Shift all have a say.
import random
import test_tabs { css }
import ./helpers { advice, open_page, previewed }

with test_tabs

type Gesture = ask_for_hint | waste_a_current | point | shift | swipe

test "the player's latest preview shows, or else the hint's, after any gestures" {
  set_time_limit(120s)
  tab = open_page("/?reef=3")
  var dice = random.new(each(1, 2))

  // The gestures that are still being held, and the previews that they began, oldest first.
  var held = Set<Gesture>(), previews = List<(Gesture, Text)>()
  for _ in 0..60 {
    gesture = Gesture.all[dice.below(Gesture.all.size)]
    (current, x, y) =
      [("up", 300.0, 200.0), ("down", 300.0, 400.0), ("right", 400.0, 300.0)][dice.below(3)]
    match gesture {
      // With Shift held, these keys mean something else.
      :ask_for_hint | :waste_a_current if held.has(:shift) => continue
      :ask_for_hint => {
        tab.press("h")
        previews.clear()
      }
      :waste_a_current => tab.press("right")
      _ if held.has(gesture) => {
        if gesture == :point { tab.hover("Hint") }
        if gesture == :shift { tab.key_up("shift") }
        if gesture == :swipe { tab.cancel_touch() }
        _ = held.swap_remove(gesture)
        previews.retain(preview => preview.0 != gesture)
      }
      else => {
        if gesture == :point { tab.hover("Current {current}") }
        if gesture == :shift {
          tab.key_down("shift")
          tab.press(current)
        }

        if gesture == :swipe {
          tab.finger_down(css(".board"), 300.0, 300.0)
          tab.finger_move(css(".board"), x, y)
        }

        held.add(gesture)
        previews.push((gesture, current))
      }
    }

    hinted = if advice(tab) == "Try sending the current left." { "left" } else { "" }
    expect previewed(tab) == (previews.last()?.1 else hinted)
  }
}

test "a hint's preview comes back if Shift is let go in a dialog" {
  tab = open_page("/?reef=3")
  tab.press("h")
  tab.key_down("shift")
  tab.press("down")
  tab.click("How to play")
  expect previewed(tab) == "down"
  tab.key_up("shift")
  tab.click("Close")
  expect previewed(tab) == "left"
}

test "a hint's preview comes back if the player leaves the window with Shift held" {
  tab = open_page("/?reef=3")
  tab.press("h")
  tab.key_down("shift")
  tab.press("down")
  expect previewed(tab) == "down"
  tab.hide()
  tab.show()
  expect previewed(tab) == "left"
}
