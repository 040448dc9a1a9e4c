// Opening the reef that's already open.
import test_tabs { BrowserTab, css }
import ./helpers { choose_reef, crossed, moves, open_page, outcome, picked, press_each, previewed, send, standing, tally }

with test_tabs

test "choosing the open reef finds another tab's game and dead ends, and closing Reefs doesn't" {
  set_time_limit(120s)
  (first, second) = (open_page("/?reef=4"), open_page("/?reef=4"))
  send(second, "up down down left up")
  second.click("Undo")
  first.click("Reefs")
  first.click("Close")
  expect moves(first) == ""
  choose_reef(first, "Little Arch")
  expect moves(first) == "up down down left" and standing(first) == "7 of 10, 1 tide left"
  expect crossed(first) == "up"
}

test "choosing a reef that's just been won opens it afresh, and keeps its pearl" {
  tab = open_page("/?reef=1")
  send(tab, "down left right")
  choose_reef(tab, "First Light restored, with a pearl")
  expect moves(tab) == "" and standing(tab) == "2 of 12, 4 tides left" and outcome(tab) == []
  expect tally(tab) == "1 of 24 restored · 1 pearl"
}

test "a click that opens a reef in a new tab leaves this one's game as it is" {
  tab = open_page("/?reef=1")
  send(tab, "down left right")
  tab.click("Reefs")
  tab.key_down("ctrl")
  tab.click("First Light restored, with a pearl")
  expect moves(tab) == "down left right"
}

// Of the three kinds of reef, Reefs links to these two. The tests' clock says March 1.
table Listed | id: Str      | link: Str {
  charted    | "4"          | "Little Arch"
  daily      | "2027-03-01" | "Today's reef"
}

type Way = chosen | by_another_reef | back_from_another_reef | back_from_another_address | reload

fn take_way(tab: BrowserTab, way: Way, reef: Listed) {
  match way {
    :chosen => choose_reef(tab, reef.link)
    :by_another_reef => for name in ["The Race", reef.link] { choose_reef(tab, name) }
    :back_from_another_reef => {
      choose_reef(tab, "The Race")
      tab.back()
    }
    :back_from_another_address => tab.back()
    :reload => tab.reload()
  }
}

// All that a player is told of a reef and its game.
fn all_that_shows(tab: BrowserTab) -> List<Text> {
  [
    tab.texts(css(".panel")).join(""),
    tab.name_of(css(".ocean")),
    crossed(tab),
    picked(tab),
    previewed(tab),
  ]
}

test "however a reef is opened, it shows just what a new tab would" {
  set_time_limit(120s)
  (reef, way) = (each(Listed.all), each(Way.all))

  // This leaves two addresses for the one reef in the tab's history.
  tab = open_page("/?reef={reef.id}&from=a-friend")
  choose_reef(tab, reef.link)
  press_each(tab, "left h 1")

  // Another tab saves a different game, and the dead ends that a hint finds on the way.
  other = open_page("/?reef={reef.id}")
  press_each(other, "r up down down left up right h z")
  other.reload()
  expect crossed(other) != "" and moves(other) != moves(tab)

  take_way(tab, way, reef)
  expect all_that_shows(tab) == all_that_shows(other)
}
