// Which wins the browser keeps, and what the page makes of them.
import json
import test_tabs { BrowserTab, css }
import ../atlas/atlas { charts }
import ./helpers {
  caption, moves, open_page, open_prepared, outcome, reef_name, send, take_out, tally,
}

with test_tabs

fn open_with_logbook(address: Str, saved: Str) -> BrowserTab {
  open_prepared(address, blank => blank.store(:local, "logbook", saved))
}

test "a win is saved under its reef's id, in the order that it was played" {
  tab = open_page("/?reef=4")
  send(tab, "left up down down")
  expect tab.stored(:local, "logbook") == some(`{"best":{"4":["left","up","down","down"]}}`)
}

test "of two ways that are as short, the latest is kept" {
  tab = open_page("/?reef=1")
  send(tab, "down left right")
  tab.click("Restart")
  send(tab, "left right down")
  expect tab.stored(:local, "logbook") == some(`{"best":{"1":["left","right","down"]}}`)
}

test "another day's reef is saved under its own date, and doesn't count as today's" {
  tab = open_page("/?reef=2028-02-29")
  send(tab, "up down right left down right")
  expect tab.stored(:local, "logbook")
    == some(`{"best":{"2028-02-29":["up","down","right","left","down","right"]}}`)
  tab.click("Reefs")
  expect tab.texts(css(".overview a")) == ["Today's reef"]
}

test "a daily reef's pearl that comes of taking out a tide is logged as what's left" {
  set_time_limit(120s)
  tab = open_page("/?reef=2028-02-29")
  expect caption(tab) == "The daily reef"
  send(tab, "left up down left right down right")
  take_out(tab, 1)
  expect outcome(tab) == ["Reef restored", "A pearl, for taking only 6 tides."]
  expect tab.is_visible("Find a wild reef")
  expect tab.stored(:local, "logbook")
    == some(`{"best":{"2028-02-29":["up","down","left","right","down","right"]}}`)
}

test "a wild reef isn't logged" {
  saved = `{"best":{"1":["down","left","right"]}}`
  tab = open_with_logbook("/?reef=wild-0", saved)
  send(tab, "left right left down up")
  expect tab.is_visible("Reef restored")
  expect tab.stored(:local, "logbook") == some(saved)
}

test "a logbook from an earlier visit is read, and play picks up at its first gap" {
  saved = `{"best":{"3":["left","down","down","left"],"1":["down","left","right"]}}`
  tab = open_with_logbook("/", saved)
  expect reef_name(tab) == "Stepping Stones"
  tab.click("Reefs")
  expect tab.texts(css(".is-restored"))
    == ["First Light restored, with a pearl", "The Race restored"]
  expect tab.count(css(".is-restored circle")) == 20 and tab.count(css(".is-restored .bare")) == 0
}

test "a player who has restored every charted reef comes back to today's" {
  ways = Map.of(List.filled_by(charts.size, i => i), i => ("{i + 1}", charts[i].puzzle.solution))
  tab = open_with_logbook("/", `{"best":` + json.encode(ways) + `}`)
  expect reef_name(tab) == "March 1, 2027" and tab.address() == "/?reef=2027-03-01"
}

test "a reef can be restored when there's no room to save it" {
  tab = open_page("/")
  tab.set_storage_full(true)
  send(tab, "down left right")
  expect tab.is_visible("Reef restored") and tab.stored(:local, "logbook") is none
}

test "a saved way that doesn't restore its reef counts for nothing, and a real win replaces it" {
  tab = open_with_logbook("/", `{"best":{"1":["down"],"2027-03-01":[]}}`)
  expect reef_name(tab) == "First Light"
  expect tally(tab) == "0 of 24 restored · 0 pearls"
  tab.click("Reefs")
  expect tab.texts(css(".overview a")) == ["Today's reef"]
  tab.click("Close")

  send(tab, "down left right")
  expect tab.stored(:local, "logbook")
    == some(`{"best":{"1":["down","left","right"],"2027-03-01":[]}}`)
}

test "a saved way that takes too many tides counts for nothing" {
  extra_tides = `,"up"`.repeat(each(2, 50_000))
  tab = open_with_logbook("/", `{"best":{"1":["down","left","right"` + extra_tides + `]}}`)
  expect tally(tab) == "0 of 24 restored · 0 pearls"
}

test "entries that can't be read cost no other reef its win, now or after the next one" {
  saved = `{"best":{"1":["down","left","right"],"2":["sideways"],"3":["left","down","left"],"4":7}}`
  tab = open_with_logbook("/", saved)
  expect reef_name(tab) == "Stepping Stones" and tally(tab) == "2 of 24 restored · 2 pearls"
  send(tab, "up right right")
  tab.reload()
  expect tally(tab) == "3 of 24 restored · 3 pearls"
}

test "twelve pearls outlast a thirteenth entry that can't be read" {
  ways = List.filled_by(12, i => "\"{i + 1}\":{json.encode(charts[i].puzzle.solution)}")
  entries = ways.join(",") + each(`,"13":["sideways"]`, `,"13":7`)
  tab = open_with_logbook("/", `{"best":{` + entries + "}}")
  expect reef_name(tab) == "The Pillars" and tally(tab) == "12 of 24 restored · 12 pearls"
}

test "text that isn't a logbook counts as an empty one, and the next win sets it aside" {
  saved = each("not a logbook", `{"best":7}`)
  tab = open_with_logbook("/", saved)
  send(tab, "down left right")
  expect tab.stored(:local, "logbook") == some(`{"best":{"1":["down","left","right"]}}`)
  expect tab.stored(:local, "logbook.unread") == some(saved)
}

test "the list shows what's restored, and a slower replay doesn't lose a pearl" {
  tab = open_page("/?reef=3")
  send(tab, "left down down left")
  tab.visit("/?reef=3")
  expect tally(tab) == "1 of 24 restored · 0 pearls"
  tab.click("Reefs")
  expect tab.count(css(".is-restored .brain")) == 5
    and tab.count(css(".is-restored .staghorn")) == 3
  tab.click("Close")

  send(tab, "left down left")
  tab.click("Restart")
  send(tab, "left down down left")
  expect tally(tab) == "1 of 24 restored · 1 pearl"
  tab.click("Reefs")
  expect tab.texts(css(".is-restored")) == ["The Race restored, with a pearl"]
}

test "a game that's lost isn't logged, and keys don't reach the reef through a dialog" {
  tab = open_page("/?reef=3")
  send(tab, "left left left down")
  expect tally(tab) == "0 of 24 restored · 0 pearls"
  tab.click("Reefs")
  tab.press("r")
  tab.press("escape")
  expect moves(tab) == "left left left down"
}

test "two tabs that play at once both keep their reefs" {
  first = open_page("/?reef=1")
  second = open_page("/?reef=2")
  for (one, other) in [("down", "up"), ("left", "right"), ("right", "right")] {
    first.press(one)
    second.press(other)
  }

  expect tally(first) == "2 of 24 restored · 2 pearls"
}
