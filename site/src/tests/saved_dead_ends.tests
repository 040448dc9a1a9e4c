// Which dead ends the browser keeps, and what a player finds on coming back to them.
import test_tabs
import ../atlas/atlas { charts }
import ../rules/grid { Current }
import ../rules/position { Position }
import ./helpers {
  advice, choose_reef, crossed, find_by_hint, follow_hints, moves, open_page, open_prepared,
  outcome, send, tides_left,
}

with test_tabs

test "what the lookout and a hint found on The Cathedral outlasts a reload" {
  set_time_limit(120s)
  tab = open_page("/?reef=24")
  send(tab, "right")
  tab.press("l")
  expect advice(tab) == "Staghorn can't reach 1 m in time."
  tab.click("Undo")
  expect crossed(tab) == "right"
  send(tab, "left")
  expect advice(tab) == ""
  tab.click("Undo")
  expect crossed(tab) == "right"
  find_by_hint(tab, "left")
  tab.reload()
  expect crossed(tab) == "left right" and tab.is_checked("Lookout")
}

test "dead ends outlast a win on the spare tide, and a pearl forgets that reef's alone" {
  set_time_limit(120s)
  tab = open_page("/?reef=3")
  find_by_hint(tab, "down")
  expect crossed(tab) == "down"
  send(tab, "left down down left")
  expect outcome(tab)[1] == "It took 4 tides. Do it in 3 for a pearl."
  tab.reload()
  expect crossed(tab) == "down"

  others: List<Text> = ["dead-end/2027-03-01/1:o", "dead-end/30/1:o", "dead-end/wild-3/1:o"]
  for key in others { tab.store(:local, key, "") }
  send(tab, "left down left")
  if each(true, false) { tab.reload() } else { tab.click("Restart") }
  expect moves(tab) == "" and crossed(tab) == ""
  expect tab.stored_keys(:local).filter(key => key.starts_with("dead-end/")) == others
}

test "two tabs both add to a reef's dead ends, and false or unreadable ones count for nothing" {
  set_time_limit(120s)
  (first, second) = (open_page("/?reef=3"), open_page("/?reef=3"))
  send(first, "down")
  find_by_hint(second, "left left")
  first.click("Hint")
  first.reload()
  expect moves(first) == "left" and tides_left(first) == "3 tides left" and crossed(first) == "left"
  first.click("Restart")
  expect crossed(first) == "down"
  second.click("Restart")
  expect crossed(second) == ""

  first.store(:local, "dead-end/3/3:.BB./ooSS/.oo.", "")
  first.store(:local, "dead-end/3/sideways", "[")
  first.reload()
  expect crossed(first) == "down"
}

test "a dead end is saved under its reef's id, the tides left and the reef as it stands" {
  tab = open_page("/?reef=3")
  find_by_hint(tab, "down")
  expect tab.stored_keys(:local) == ["dead-end/3/3:.oB./ooBS/.oo."]
}

test "each day's reef keeps its own dead ends" {
  set_time_limit(120s)
  tab = open_page("/?reef=2028-02-29")
  find_by_hint(tab, "right")
  choose_reef(tab, "Today's reef")
  expect crossed(tab) == ""
  tab.back()
  expect crossed(tab) == "right"
}

test "a tab that's left open doesn't bring back what another's pearl forgot" {
  set_time_limit(120s)
  (idle, winner) = (open_page("/?reef=3"), open_page("/?reef=3"))
  find_by_hint(idle, "down")
  send(winner, "left down left")
  find_by_hint(idle, "left left")
  idle.reload()
  expect crossed(idle) == "left"
  idle.click("Restart")
  expect crossed(idle) == ""
}

test "with no room to save, dead ends last while the reef stays open, and saved ones stay" {
  set_time_limit(120s)
  tab = open_page("/?reef=3")
  find_by_hint(tab, "down")
  tab.set_storage_full(true)
  find_by_hint(tab, "left left")
  tab.click("Restart")
  send(tab, "left")
  expect crossed(tab) == "left"
  tab.reload()
  expect crossed(tab) == "down"
  send(tab, "left")
  expect crossed(tab) == ""
}

// Each position where a game that gets here can end, whether it's won or lost.
fn endings(here: Position) -> List<Position> {
  onward = Current.all.filter_map(current => here.after(current))
  if onward.is_empty() { [here] } else { onward.flat_map(endings) }
}

// The test's tabs are too slow to store The Cathedral's thousands, which rules/dead_ends.tests
// tries.
test "with every ending of a reef saved, even its wins, the lookout and hints lead to its pearl" {
  set_time_limit(120s)
  saved = Set.of(endings(Position { reef: charts[3].puzzle.start, tides_left: 5 }))
  tab = open_prepared("/?reef=4", blank => {
    for position in saved { blank.store(:local, "dead-end/4/{position.name()}", "") }
  })

  tab.press("l")
  send(tab, "up")
  expect crossed(tab) == "down right"
  tab.click("Undo")
  follow_hints(tab, 4)
  expect outcome(tab) == ["Reef restored", "A pearl, for taking only 4 tides."]
  expect tab.stored_keys(:local) == ["is_lookout_on", "logbook"]
}
