// Picking a tide: each kind of press, the signs of what would go, what drops the pick, and where
// the focus is meanwhile. taking_out.tests has what becomes of the game.
import test_tabs { BrowserTab, css, role, wait }
import ./helpers {
  advice, choose_reef, moves, open_page, open_prepared, outcome, picked, press_each, previewed,
  reef_name, send, spent_tide, standing, wait_for_still_water,
}

with test_tabs

// Pressing a tide.

test "another spent tide moves the pick, Escape drops it, and an unspent tide does nothing" {
  set_time_limit(120s)
  tab = open_page("/?reef=24")
  send(tab, "right up left left")
  expect standing(tab) == "24 of 41, 4 tides left"
  press_each(tab, "1 2 escape")
  expect picked(tab) == ""
  press_each(tab, "2 7")
  tab.click(css(".tides li:nth-child(6)"))
  expect moves(tab) == "right up left left" and picked(tab) == "Tide 2, up"
  tab.press("2")
  expect moves(tab) == "right left left" and standing(tab) == "12 of 41, 5 tides left"
  expect picked(tab) == ""
}

test "each tide of the longest game has its number key" {
  set_time_limit(120s)
  tab = open_page("/?reef=24")
  press_each(tab, "up left left left up up left down")
  for index, current in moves(tab).words().list() {
    tab.press("{index + 1}")
    expect picked(tab) == "Tide {index + 1}, {current}"
  }

  press_each(tab, "9 0 ctrl+8")
  expect picked(tab) == "Tide 8, down"
}

test "a double click is two presses" {
  tab = open_page("/?reef=4")
  press_each(tab, "up left up")
  tab.double_click(spent_tide(1))
  expect moves(tab) == "left up" and picked(tab) == ""
}

test "a held key counts once" {
  key = each("1", "enter", "space")
  tab = open_page("/?reef=4")
  press_each(tab, "up left up")
  tab.focus(spent_tide(1))
  for after in [("up left up", "Tide 1, up"), ("left up", "")] {
    tab.key_down(key)
    for _ in 0..3 { tab.key_repeat(key) }
    tab.key_up(key)
    expect (moves(tab), picked(tab)) == after
  }
}

test "an Enter that's held after taking a tide out doesn't go on to press Next reef" {
  tab = open_page("/?reef=3")
  send(tab, "left left down left")
  tab.press_in(spent_tide(1), "enter")
  tab.key_down("enter")
  expect tab.is_focused("Next reef")
  tab.key_repeat("enter")
  tab.key_up("enter")
  expect tab.address() == "/?reef=3"
  tab.press("enter")
  expect tab.address() == "/?reef=4"
}

test "Tab reaches each spent tide, which says its number, its current and whether it's picked" {
  tab = open_page("/?reef=4")
  press_each(tab, "up left 2")
  tab.focus("How to play")
  for (name, is_picked) in [("Tide 1, up", false), ("Tide 2, left", true)] {
    tab.press("tab")
    expect tab.is_focused(name) and tab.attribute(name, "aria-pressed") == some("{is_picked}")
    expect (tab.attribute(name, "aria-description") is not none) == is_picked
  }

  // The focus outlives its button, and there's no unspent tide for it to stop at.
  tab.press("enter")
  expect moves(tab) == "up" and tab.is_focused(css(".tides ol"))
  press_each(tab, "tab tab")
  expect tab.is_focused("Current left")
}

test "on a phone, taps take a tide out, and neither spent tides nor a pick need more room" {
  set_time_limit(120s)
  (width, height) = each((320, 568), (360, 640), (568, 320))
  tab = open_prepared("/?reef=24", blank => {
    blank.set_frame_rate(2)
    blank.add_touch_screen()
  })

  tab.resize(width, height)
  tab.press("right")
  tab.tap(spent_tide(1))
  expect picked(tab) == "Tide 1, right" and not tab.overflows_horizontally(css("html"))
  expect tab.bounding_box(spent_tide(1)) == tab.bounding_box(css(".tides .spent"))
  heights = [".tides", ".stage"].map(part => tab.bounding_box(css(part)).height)
  tab.tap(spent_tide(1))
  wait(1s)
  expect moves(tab) == ""
  expect heights == [".tides", ".stage"].map(part => tab.bounding_box(css(part)).height)
}

// The later tides that would go with the picked one.

fn description(tab: BrowserTab, number: Int) -> Text {
  tab.attribute(spent_tide(number), "aria-description") else ""
}

// The numbers of the tides that show as going with the picked one, which a screen reader has to
// hear of too.
fn going(tab: BrowserTab) -> List<Int> {
  spent = List.filled_by(tab.count(css(".tides .spent")), index => index + 1)
  seen = spent.filter(number => tab.count(css(".tides li:nth-child({number}).going")) > 0)
  expect seen
    == spent.filter(number => description(tab, number) == "Would go with the picked tide.")
  seen
}

test "each later tide that would go with the picked one shows that, and just those go" {
  set_time_limit(120s)
  tab = open_page("/?reef=23")
  press_each(tab, "left up right down left right right up 4")
  expect picked(tab) == "Tide 4, down" and going(tab) == [5, 6, 7, 8]
  expect description(tab, 4) == "Picked. Press again to take it out, and 4 more tides with it."
  tab.press("5")
  expect picked(tab) == "Tide 5, left" and going(tab) == []
  expect description(tab, 5) == "Picked. Press again to take it out."
  tab.press("6")
  expect picked(tab) == "Tide 6, right" and going(tab) == [8]
  expect description(tab, 6) == "Picked. Press again to take it out, and 1 more tide with it."
  tab.press("6")
  expect moves(tab) == "left up right down left right" and standing(tab) == "16 of 33, 2 tides left"
  expect picked(tab) == "" and going(tab) == []
}

test "in a won game too, and the signs go when the pick does" {
  tab = open_page("/?reef=4")
  press_each(tab, "up left down up down 2")
  expect picked(tab) == "Tide 2, left" and going(tab) == [4]
  tab.press("escape")
  expect picked(tab) == "" and going(tab) == []
  press_each(tab, "2 2")
  expect moves(tab) == "up down down" and standing(tab) == "5 of 10, 2 tides left"
}

test "on a phone, the signs move nothing and need no more room" {
  set_time_limit(120s)
  (width, height) = each((320, 568), (568, 320))
  tab = open_page("/?reef=23")
  tab.resize(width, height)
  press_each(tab, "left up right down left right right")
  parts = css(".stage, .helm, .tides, .tides li, .tides button")
  unpicked = tab.bounding_boxes(parts)
  tab.press("4")
  expect going(tab) == [5, 6, 7] and tab.bounding_boxes(parts) == unpicked
  expect not tab.overflows_horizontally(css("html"))
}

// What keeps the pick, and what drops it.

test "sending a current drops the pick, and a hint stays until a tide is taken out" {
  tab = open_page("/?reef=4")
  send(tab, "up left")
  tab.press("1")
  expect picked(tab) == "Tide 1, up"
  send(tab, "up")
  expect picked(tab) == ""
  tab.click("Hint")
  expect advice(tab) == "Try sending the current down."
  tab.press("1")
  expect advice(tab) == "Try sending the current down." and previewed(tab) == "down"
  tab.press("1")
  expect advice(tab) == "" and previewed(tab) == ""
  expect moves(tab) == "left up" and standing(tab) == "6 of 10, 3 tides left"
}

test "a refused current, a preview, a hint, the lookout and closing a dialog all leave the pick" {
  tab = open_page("/?reef=4")
  press_each(tab, "up 1 up shift+left h l")
  tab.click("How to play")
  expect tab.is_visible("Taking out a tide")
  press_each(tab, "1 escape")
  expect tab.count(css("dialog")) == 0 and moves(tab) == "up" and picked(tab) == "Tide 1, up"
}

test "a click on a going tide picks it, a Ctrl-click in Reefs leaves that, and Shift+Escape doesn't" {
  set_time_limit(120s)
  tab = open_page("/?reef=23")
  row = "left up right down left right right up"
  press_each(tab, "{row} 4")
  expect going(tab).has(6)
  tab.click(spent_tide(6))
  expect moves(tab) == row and picked(tab) == "Tide 6, right" and going(tab) == [8]

  tab.click("Reefs")
  tab.key_down("ctrl")
  tab.click("The Whale")
  tab.key_up("ctrl")
  expect tab.count(css("dialog")) == 0 and picked(tab) == "Tide 6, right"
  tab.press("shift+escape")
  expect picked(tab) == "" and going(tab) == []
}

test "Undo, a reload and opening a reef each drop the pick, even if it's the same reef" {
  set_time_limit(120s)
  tab = open_page("/?reef=4")
  press_each(tab, "up left 1")
  match each("undo", "reload", "Little Arch", "The Race") {
    "undo" => tab.press("z")
    "reload" => tab.reload()
    name => {
      choose_reef(tab, name)
      if name == "The Race" { tab.back() }
    }
  }

  expect moves(tab).starts_with("up") and picked(tab) == ""
}

test "a pick doesn't touch another tab's game, and a tide that's taken out is the latest change" {
  set_time_limit(120s)
  (first, second) = (open_page("/?reef=4"), open_page("/?reef=4"))
  send(first, "up left")
  send(second, "down")
  first.click(spent_tide(1))
  second.reload()
  expect moves(second) == "down" and picked(second) == ""
  first.click(spent_tide(1))
  expect moves(second) == "down"
  second.reload()
  expect moves(second) == "left"
}

test "an Escape that hides a tooltip drops the pick too, and one that closes a dialog doesn't" {
  tab = open_page("/?reef=4")
  press_each(tab, "up left")
  tab.click("Turn sound off")
  press_each(tab, "1 escape 1")
  expect moves(tab) == "up left" and picked(tab) == "Tide 1, up"
  tab.click("How to play")
  tab.press("escape")
  expect tab.count(css("dialog")) == 0 and picked(tab) == "Tide 1, up"
  tab.hover("Hint")
  tab.hover("How to play")
  wait(1s)
  expect tab.is_visible(role(:tooltip))
  tab.press("escape")
  expect not tab.is_visible(role(:tooltip)) and picked(tab) == ""
}

// These tests wait for many tooltips, and look at no frame.
fn open_with_two_tides() -> BrowserTab {
  tab = open_prepared("/?reef=4", blank => blank.set_frame_rate(1))
  press_each(tab, "up left")
  tab
}

// One control of each kind, and all that have tooltips.
fn controls() -> List<Text> {
  buttons = ["Reefs", "Turn sound off", "How to play", "Tide 1, up", "Current down", "Undo"]
  buttons.map(name => role(:button, name)) + [role(:switch)]
}

test "one Escape drops the pick, whichever controls have the pointer and the focus" {
  set_time_limit(120s)
  pointed = each(controls())
  tab = open_with_two_tides()
  for focused in controls() {
    tab.press("1")
    tab.hover(css(".board"))
    tab.focus(focused)
    tab.hover(pointed)
    wait(400ms)
    expect picked(tab) == "Tide 1, up"
    tab.press("escape")
    expect (focused, picked(tab)) == (focused, "")
  }

  expect moves(tab) == "up left"
}

test "in a dialog, one Escape closes it and leaves the pick, even if it's held" {
  set_time_limit(120s)
  tab = open_with_two_tides()
  tab.press("1")
  for opener in ["Reefs", "How to play"] {
    for pointed in controls() {
      tab.hover(pointed)
      tab.press_in(role(:button, opener), "enter")
      wait(400ms)
      expect tab.count(css("dialog")) == 1
      tab.key_down("escape")
      expect (opener, pointed, tab.count(css("dialog"))) == (opener, pointed, 0)
      for _ in 0..2 { tab.key_repeat("escape") }
      tab.key_up("escape")
      expect picked(tab) == "Tide 1, up"
    }
  }
}

// Where the focus is when a game ends, which decides what the next Enter or Space does.

test "a tide that's picked before a loss shows is taken out by the next Enter" {
  tab = open_page("/?reef=4")
  press_each(tab, "up down down left")
  tab.focus("Tide 1, up")
  press_each(tab, "up enter")
  expect outcome(tab) == []
  wait_for_still_water()
  expect outcome(tab)[0] == "The tides ran out"
  expect picked(tab) == "Tide 1, up" and tab.is_focused("Tide 1, up")
  tab.press("enter")
  expect moves(tab) == "down down left up" and standing(tab) == "8 of 10, 1 tide left"
}

test "a tide that's picked before a win shows is taken out by the next Space" {
  tab = open_page("/?reef=4")
  press_each(tab, "up left up down")
  tab.focus("Tide 1, up")
  press_each(tab, "down space")
  wait_for_still_water()
  expect outcome(tab)[0] == "Reef restored"
  tab.press("space")
  expect reef_name(tab) == "Little Arch" and moves(tab) == "left up down down"
  expect outcome(tab) == ["Reef restored", "A pearl, for taking only 4 tides."]
}

test "with nothing picked, Try again takes the focus from a tide" {
  tab = open_page("/?reef=4")
  press_each(tab, "up down down left")
  tab.focus("Tide 1, up")
  tab.press("up")
  wait_for_still_water()
  expect tab.is_focused("Try again")
}

// Each way that a game can end, which between them have each of the outcome's buttons.
table Ending | reef: Str | currents: Str             | button: Str {
  won        | "4"       | "up left up down down"    | "Next reef"
  won_wild   | "wild-0"  | "left right left down up" | "Find a wild reef"
  ran_out    | "4"       | "up down down left up"    | "Try again"
  misplaced  | "3"       | "left left left down"     | "Try again"
  stuck      | "wild-44" | "up left up down right"   | "Try again"
}

test "however a game ends under a pick, only the player moves the focus from then on" {
  set_time_limit(120s)
  ending = each(Ending.all)
  place = each(spent_tide(1), css(".tools button", text: "Undo"))
  tab = open_page("/?reef={ending.reef}")
  press_each(tab, ending.currents)
  tab.focus(place)
  tab.press("1")
  expect not tab.is_visible(ending.button)
  always(
    () => tab.is_focused(place),
    () => {
      wait_for_still_water()

      // None of these changes the game, though they move the pick and drop it.
      press_each(tab, "h l left 2 escape 1 escape")
      wait(1s)
    },
  )

  expect tab.is_visible(ending.button) and moves(tab) == ending.currents
}

test "however a game ends, its button takes the focus if the pick has been dropped by then" {
  set_time_limit(120s)
  ending = each(Ending.all)
  tab = open_page("/?reef={ending.reef}")
  press_each(tab, ending.currents)
  tab.focus(spent_tide(1))
  press_each(tab, "enter escape")
  wait_for_still_water()
  expect tab.is_focused(ending.button)
}

test "an outcome that comes of taking a tide out takes the focus, though the one before didn't" {
  (reef, currents, button) =
    each(("3", "left left down left", "Next reef"), ("5", "left up left right up", "Try again"))

  tab = open_page("/?reef={reef}")
  press_each(tab, "{currents} 1")
  wait_for_still_water()
  tab.press("1")
  expect tab.is_focused(button)
}
