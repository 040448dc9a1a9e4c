// Games under way, and what a player finds on coming back to them.
import test_tabs
import ./helpers {
  advice, choose_reef, moves, open_page, open_prepared, outcome, press_each, previewed, send,
  standing, tally, tides_left,
}

with test_tabs

test "a game outlasts a reload without its hint, and can be undone and won for a pearl" {
  set_time_limit(120s)
  tab = open_page("/?reef=24")
  send(tab, "up left left left up")
  tab.click("Hint")
  expect advice(tab) != ""
  tab.reload()
  expect moves(tab) == "up left left left up" and standing(tab) == "28 of 41, 3 tides left"
  expect advice(tab) == "" and previewed(tab) == "" and tab.address() == "/?reef=24"

  tab.click("Undo")
  tab.reload()
  expect standing(tab) == "19 of 41, 4 tides left"
  send(tab, "up up down")
  expect outcome(tab) == ["Reef restored", "A pearl, for taking only 7 tides."]
  tab.reload()
  expect standing(tab) == "4 of 41, 8 tides left"
}

test "Back and Forward find each reef's game, whose tides count against the pearl" {
  tab = open_page("/?reef=3")
  send(tab, "left down")
  choose_reef(tab, "Little Arch")
  send(tab, "left")
  tab.back()
  expect standing(tab) == "6 of 8, 2 tides left"
  send(tab, "down left")
  expect outcome(tab) == ["Reef restored", "It took 4 tides. Do it in 3 for a pearl."]
  tab.forward()
  expect standing(tab) == "4 of 10, 4 tides left"
}

test "a lost game is kept with its outcome, until Try again or Restart" {
  tab = open_page("/?reef=4")
  send(tab, "up down down left up")
  tab.reload()
  expect outcome(tab) == ["The tides ran out", "2 rocks are still bare."]
  tab.click(each("Try again", "Restart"))
  tab.reload()
  expect standing(tab) == "2 of 10, 5 tides left"
}

test "a lost game's outcome doesn't wait for the tide on the reef that was just left" {
  tab = open_page("/?reef=4")
  send(tab, "up down down left up")
  choose_reef(tab, "The Race")
  tab.press("left")
  tab.back()
  expect outcome(tab) == ["The tides ran out", "2 rocks are still bare."]
}

test "what Undo leaves of a win is kept, and so is the win" {
  tab = open_page("/?reef=3")
  send(tab, "left down left")
  tab.click("Undo")
  tab.reload()
  expect moves(tab) == "left down" and tally(tab) == "1 of 24 restored · 1 pearl"
}

test "the bare address picks the first unrestored reef, and finds its game" {
  tab = open_page("/")
  send(tab, "down")
  choose_reef(tab, "The Race")
  send(tab, "left")
  tab.visit("/")
  expect tab.address() == "/?reef=1" and moves(tab) == "down"
}

test "each day's reef keeps its own game" {
  set_time_limit(120s)
  tab = open_page("/?reef=2028-02-29")
  send(tab, "up down")
  choose_reef(tab, "Today's reef")
  expect moves(tab) == ""
  tab.click("Hint")
  todays_move = previewed(tab)
  send(tab, todays_move)
  tab.back()
  expect moves(tab) == "up down"
  tab.forward()
  expect moves(tab) == todays_move and todays_move != ""
}

test "Restart forgets a game even when there's no room to save" {
  tab = open_page(each("/?reef=3", "/?reef=wild-0"))
  send(tab, "left")
  tab.set_storage_full(true)
  tab.click("Restart")
  tab.reload()
  expect moves(tab) == ""
}

test "a saved game that couldn't be under way opens afresh, and costs no other reef its game" {
  set_time_limit(120s)
  bad_moves: Text = each(
    `["right"]`,
    `["left","down","left"]`,
    `["left"` + `,"left"`.repeat(49_999) + "]",
    `["left","sideways"]`,
    "7",
    "[",
  )

  tab = open_prepared("/?reef=3", blank => {
    blank.store(:local, "game/3", `{"reef":"3","moves":` + bad_moves + "}")
    blank.store(:local, "game/4", `{"reef":"4","moves":["left"]}`)
  })

  expect standing(tab) == "2 of 8, 4 tides left" and tally(tab) == "0 of 24 restored · 0 pearls"
  tab.press("left")
  choose_reef(tab, "Little Arch")
  expect standing(tab) == "4 of 10, 4 tides left"
}

test "tabs leave each other's games alone, and the latest change to a reef is kept" {
  set_time_limit(120s)
  (first, second, third) = (open_page("/?reef=3"), open_page("/?reef=3"), open_page("/?reef=4"))
  send(first, "left down")
  send(third, "left")
  send(second, "left")
  expect tides_left(first) == "2 tides left"
  first.reload()
  expect standing(first) == "4 of 8, 3 tides left"
  third.reload()
  expect standing(third) == "4 of 10, 4 tides left"
}

test "keys that change nothing in one tab don't wipe out another tab's game" {
  set_time_limit(120s)
  (busy, idle) = (open_page("/?reef=3"), open_page("/?reef=3"))
  send(busy, "left down")
  press_each(idle, "z r h right")
  expect moves(idle) == ""
  busy.reload()
  expect moves(busy) == "left down"
}

test "with no room to save, play goes on with no notice, and what was saved stays" {
  tab = open_page("/?reef=3")
  send(tab, "left")
  tab.set_storage_full(true)
  send(tab, "down")
  crowded = tab.screen()
  tab.reload()
  expect moves(tab) == "left"

  tab.set_storage_full(false)
  send(tab, "down")
  expect moves(tab) == "left down" and tab.screen() == crowded
}
