// Which reef opens, by the address, Reefs, Back or a reload, even if it's already open.
import test_tabs { BrowserTab, css, wait }
import ./helpers {
  caption, choose_reef, covered, crossed, follow_hints, moves, open_page, open_prepared, outcome,
  picked, press_each, previewed, reef_name, send, standing, tally, wait_for_still_water,
}

with test_tabs

test "a restored reef leads to the next, which starts afresh" {
  tab = open_page("/")
  send(tab, "down left right")
  expect outcome(tab) == ["Reef restored", "A pearl, for taking only 3 tides."]
  tab.press("enter")
  expect reef_name(tab) == "Stepping Stones" and tab.address() == "/?reef=2"
  expect moves(tab) == "" and covered(tab) == "1 of 6"
}

test "a zone's last reef leads to the next zone, and the last of all to a wild reef" {
  set_time_limit(120s)
  tab = open_page("/?reef=6")
  send(tab, "left up down left right")
  tab.click("Next reef")
  expect caption(tab) == "The Flats · 7 of 24"
  expect tab.title() == "Sweetheart · Color the Reef Again"

  tab.visit("/?reef=24")
  send(tab, "up left left left up up down")
  tab.click("Find a wild reef")
  expect caption(tab) == "Open ocean"
}

test "a player who comes back picks up at the first reef that they haven't restored" {
  tab = open_page("/?reef=1")
  send(tab, "down left right")
  tab.visit("/?reef=2")
  send(tab, "up")
  tab.visit("/")
  expect reef_name(tab) == "Stepping Stones"
}

test "Back returns to the reef before, even if the first address didn't name it" {
  tab = open_page(each("/?reef=1", "/", "/?reef=99"))
  send(tab, "down left right")
  tab.click("Next reef")
  tab.back()
  expect reef_name(tab) == "First Light" and moves(tab) == ""
  tab.forward()
  expect reef_name(tab) == "Stepping Stones"
}

test "a reload after a win starts the same reef over, even if the first address didn't name it" {
  tab = open_page("/")
  send(tab, "down left right")
  tab.reload()
  expect reef_name(tab) == "First Light" and moves(tab) == ""
}

test "naming the first reef in the address adds no step for Back" {
  tab = open_page("/?reef=3")
  tab.visit("/")
  expect tab.address() == "/?reef=1"
  tab.back()
  expect reef_name(tab) == "The Race"
}

test "an address or a logbook that makes no sense opens the first reef" {
  tab = open_prepared("/?reef=99", blank => blank.store(:local, "logbook", "not a logbook"))
  expect reef_name(tab) == "First Light"
}

test "the list of reefs opens any of them" {
  tab = open_page("/")
  expect tally(tab) == "0 of 24 restored · 0 pearls"
  tab.click("Reefs")
  expect tab.texts(css("[aria-current]")) == ["First Light"]
  tab.click("The Whale")
  expect reef_name(tab) == "The Whale" and tab.count(css("dialog")) == 0
  expect caption(tab) == "The Deep · 23 of 24"
}

test "today's reef goes by the player's own date, and is remembered" {
  // The test's clock says 09:00 UTC on March 1, which is still February in Honolulu.
  tab = open_prepared("/", blank => blank.set_time_zone("Pacific/Honolulu"))
  choose_reef(tab, "Today's reef")
  expect reef_name(tab) == "February 28, 2027"
  follow_hints(tab, 6)
  expect tally(tab) == "0 of 24 restored · 0 pearls"
  tab.click("Reefs")
  expect tab.is_visible("Today's reef, restored")
}

test "today's reef changes in a tab that's left open overnight" {
  tab = open_page("/")
  tab.click("Reefs")
  tab.click("Close")
  tab.hide()
  wait(24h)
  tab.show()
  choose_reef(tab, "Today's reef")
  expect reef_name(tab) == "March 2, 2027"
}

test "a wild reef is the same after a reload, and leads to another" {
  tab = open_page("/")
  choose_reef(tab, "A wild reef")
  (name, goals) = (reef_name(tab), tab.texts(css(".goals li")))
  expect name.starts_with("Wild Reef ")
  tab.reload()
  expect reef_name(tab) == name and tab.texts(css(".goals li")) == goals
  follow_hints(tab, 5)
  tab.click("Find a wild reef")
  expect reef_name(tab) != name and moves(tab) == ""
}

// dive.tests pins these in native code, and a player gets them from JavaScript.
test "a shared address opens its pinned reef, where a way that worked still does" {
  (id, name, way, rocks) = each(
    ("wild-0", "Wild Reef 0", "left right left down up", 19),
    ("2028-02-29", "February 29, 2028", "up down right left down right", 33),
  )

  tab = open_page("/?reef={id}")
  send(tab, way)
  expect reef_name(tab) == name and tab.is_visible("Reef restored")
  expect covered(tab) == "{rocks} of {rocks}"
}

test "choosing the open reef finds another tab's game and dead ends, and closing Reefs doesn't" {
  set_time_limit(120s)
  (first, second) = (open_page("/?reef=4"), open_page("/?reef=4"))
  send(second, "up down down left up")
  second.click("Undo")
  first.click("Reefs")
  first.click("Close")
  expect moves(first) == ""
  choose_reef(first, "Little Arch")
  expect moves(first) == "up down down left" and standing(first) == "7 of 10, 1 tide left"
  expect crossed(first) == "up"
}

test "choosing a reef that's just been won opens it afresh, and keeps its pearl" {
  tab = open_page("/?reef=1")
  send(tab, "down left right")
  choose_reef(tab, "First Light restored, with a pearl")
  expect moves(tab) == "" and standing(tab) == "2 of 12, 4 tides left" and outcome(tab) == []
  expect tally(tab) == "1 of 24 restored · 1 pearl"
}

test "choosing a reef before its win shows opens it afresh too, and the outcome never comes" {
  tab = open_page("/?reef=1")
  press_each(tab, "down left right")
  expect outcome(tab) == []
  choose_reef(tab, "First Light restored, with a pearl")
  wait_for_still_water()
  expect outcome(tab) == [] and moves(tab) == "" and covered(tab) == "2 of 12"
  expect tally(tab) == "1 of 24 restored · 1 pearl"
}

test "a click that opens a reef in a new tab leaves this one's game as it is" {
  tab = open_page("/?reef=1")
  send(tab, "down left right")
  tab.click("Reefs")
  tab.key_down("ctrl")
  tab.click("First Light restored, with a pearl")
  expect moves(tab) == "down left right"
}

// Of the three kinds of reef, Reefs links to these two. The tests' clock says March 1.
table Listed | id: Str      | link: Str {
  charted    | "4"          | "Little Arch"
  daily      | "2027-03-01" | "Today's reef"
}

type Way = chosen | by_another_reef | back_from_another_reef | back_from_another_address | reload

fn take_way(tab: BrowserTab, way: Way, reef: Listed) {
  match way {
    :chosen => choose_reef(tab, reef.link)
    :by_another_reef => for name in ["The Race", reef.link] { choose_reef(tab, name) }
    :back_from_another_reef => {
      choose_reef(tab, "The Race")
      tab.back()
    }
    :back_from_another_address => tab.back()
    :reload => tab.reload()
  }
}

// All that a player is told of a reef and its game.
fn all_that_shows(tab: BrowserTab) -> List<Text> {
  [
    tab.texts(css(".panel")).join(""),
    tab.name_of(css(".ocean")),
    crossed(tab),
    picked(tab),
    previewed(tab),
  ]
}

test "however a reef is opened, it shows just what a new tab would" {
  set_time_limit(120s)
  (reef, way) = (each(Listed.all), each(Way.all))

  // This leaves two addresses for the one reef in the tab's history.
  tab = open_page("/?reef={reef.id}&from=a-friend")
  choose_reef(tab, reef.link)
  press_each(tab, "left h 1")

  // Another tab saves a different game, and the dead ends that a hint finds on the way.
  other = open_page("/?reef={reef.id}")
  press_each(other, "r up down down left up right h z")
  other.reload()
  expect crossed(other) != "" and moves(other) != moves(tab)

  take_way(tab, way, reef)
  expect all_that_shows(tab) == all_that_shows(other)
}
