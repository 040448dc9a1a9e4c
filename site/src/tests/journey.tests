// Going from reef to reef, each way that a game can end, and what's remembered.
import test_tabs { css, wait }
import ./helpers { advice, choose_reef, covered, follow_hints, moves, open_page, open_prepared, outcome, reef_name, send, tally, tides_left }

with test_tabs

test "a restored reef leads to the next, which starts afresh" {
  tab = open_page("/")
  send(tab, "down left right")
  expect outcome(tab) == ["Reef restored", "A pearl, for taking only 3 tides."]
  tab.press("enter")
  expect reef_name(tab) == "Stepping Stones" and tab.address() == "/?reef=2"
  expect moves(tab) == "" and covered(tab) == "1 of 6"
}

test "a player who comes back picks up at the first reef that they haven't restored" {
  tab = open_page("/?reef=1")
  send(tab, "down left right")
  tab.visit("/?reef=2")
  send(tab, "up")
  tab.visit("/")
  expect reef_name(tab) == "Stepping Stones"
}

test "Back returns to the reef before, even if the first address didn't name it" {
  tab = open_page(each("/?reef=1", "/", "/?reef=99"))
  send(tab, "down left right")
  tab.click("Next reef")
  tab.back()
  expect reef_name(tab) == "First Light" and moves(tab) == ""
  tab.forward()
  expect reef_name(tab) == "Stepping Stones"
}

test "a reload after a win starts the same reef over, even if the first address didn't name it" {
  tab = open_page("/")
  send(tab, "down left right")
  tab.reload()
  expect reef_name(tab) == "First Light" and moves(tab) == ""
}

test "naming the first reef in the address adds no step for Back" {
  tab = open_page("/?reef=3")
  tab.visit("/")
  expect tab.address() == "/?reef=1"
  tab.back()
  expect reef_name(tab) == "The Race"
}

test "using the spare tide restores the reef, but earns no pearl" {
  tab = open_page("/?reef=3")
  send(tab, "left down down left")
  expect outcome(tab) == ["Reef restored", "It took 4 tides. Do it in 3 for a pearl."]
}

test "a mark that can't be reached any more is pointed out" {
  tab = open_page("/?reef=3")
  send(tab, "left left")
  expect advice(tab) == ""
  send(tab, "left")
  expect advice(tab) == "Brain coral has no rock left at 2 m."
  expect tab.texts(css(".goal.missed .name")) == ["Brain coral"]
  send(tab, "down")
  expect outcome(tab) == ["Covered, but not quite", "Brain coral has no rock left at 2 m."]
}

test "when the tides run out, the player can try again" {
  tab = open_page("/?reef=4")
  send(tab, "up down down left up")
  expect outcome(tab) == ["The tides ran out", "2 rocks are still bare."]
  tab.click("Try again")
  expect moves(tab) == "" and tab.is_visible("Current up")
}

test "a reef that can't spread is a lost game, which is kept until Try again" {
  set_time_limit(120s)
  tab = open_page("/?reef=wild-44")
  send(tab, "up left up down right")
  expect outcome(tab) == ["The reef can't spread", "1 rock is still bare."]
  tab.reload()
  tab.press("left")
  expect outcome(tab) == ["The reef can't spread", "1 rock is still bare."]
  expect tides_left(tab) == "1 tide left"
  tab.click("Try again")
  expect moves(tab) == "" and tab.is_visible("Current up")
}

test "an address or a logbook that makes no sense opens the first reef" {
  tab = open_prepared("/?reef=99", blank => blank.store(:local, "logbook", "not a logbook"))
  expect reef_name(tab) == "First Light"
}

test "the list of reefs opens any of them" {
  tab = open_page("/")
  expect tally(tab) == "0 of 24 restored · 0 pearls"
  tab.click("Reefs")
  expect tab.texts(css("[aria-current]")) == ["First Light"]
  tab.click("The Whale")
  expect reef_name(tab) == "The Whale" and tab.count(css("dialog")) == 0
  expect tab.texts(css(".caption")) == ["The Deep · 23 of 24"]
}

test "the list shows what's restored, and a slower replay doesn't lose a pearl" {
  tab = open_page("/?reef=3")
  send(tab, "left down down left")
  tab.visit("/?reef=3")
  expect tally(tab) == "1 of 24 restored · 0 pearls"
  tab.click("Reefs")
  expect tab.count(css(".is-restored .brain")) == 5
    and tab.count(css(".is-restored .staghorn")) == 3
  tab.click("Close")

  send(tab, "left down left")
  tab.click("Restart")
  send(tab, "left down down left")
  expect tally(tab) == "1 of 24 restored · 1 pearl"
  tab.click("Reefs")
  expect tab.texts(css(".is-restored")) == ["The Race restored, with a pearl"]
}

test "a game that's lost isn't logged, and keys don't reach the reef through a dialog" {
  tab = open_page("/?reef=3")
  send(tab, "left left left down")
  expect tally(tab) == "0 of 24 restored · 0 pearls"
  tab.click("Reefs")
  tab.press("r")
  tab.press("escape")
  expect moves(tab) == "left left left down"
}

test "today's reef goes by the player's own date, and is remembered" {
  // The test's clock says 09:00 UTC on March 1, which is still February in Honolulu.
  tab = open_prepared("/", blank => blank.set_time_zone("Pacific/Honolulu"))
  choose_reef(tab, "Today's reef")
  expect reef_name(tab) == "February 28, 2027"
  follow_hints(tab, 6)
  expect tally(tab) == "0 of 24 restored · 0 pearls"
  tab.click("Reefs")
  expect tab.is_visible("Today's reef, restored")
}

test "today's reef changes in a tab that's left open overnight" {
  tab = open_page("/")
  tab.click("Reefs")
  tab.click("Close")
  tab.hide()
  wait(24h)
  tab.show()
  choose_reef(tab, "Today's reef")
  expect reef_name(tab) == "March 2, 2027"
}

test "a wild reef is the same after a reload, and leads to another" {
  tab = open_page("/")
  choose_reef(tab, "A wild reef")
  (name, goals) = (reef_name(tab), tab.texts(css(".goals li")))
  expect name.starts_with("Wild Reef ")
  tab.reload()
  expect reef_name(tab) == name and tab.texts(css(".goals li")) == goals
  follow_hints(tab, 5)
  tab.click("Find a wild reef")
  expect reef_name(tab) != name and moves(tab) == ""
}

// dive.tests pins these in native code, and a player gets them from JavaScript.
test "a shared address opens its pinned reef, where a way that worked still does" {
  (id, name, way, rocks) = each(
    ("wild-0", "Wild Reef 0", "left right left down up", 19),
    ("2028-02-29", "February 29, 2028", "up down right left down right", 33),
  )

  tab = open_page("/?reef={id}")
  send(tab, way)
  expect reef_name(tab) == name and tab.is_visible("Reef restored")
  expect covered(tab) == "{rocks} of {rocks}"
}

test "two tabs that play at once both keep their reefs" {
  first = open_page("/?reef=1")
  second = open_page("/?reef=2")
  for (one, other) in [("down", "up"), ("left", "right"), ("right", "right")] {
    first.press(one)
    second.press(other)
  }

  expect tally(first) == "2 of 24 restored · 2 pearls"
}
