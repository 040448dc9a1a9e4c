// Which dead ends the browser keeps, and what a player finds on coming back to them.
import test_tabs { css }
import ../atlas/atlas { charts }
import ../rules/grid { Current }
import ../rules/position { Position }
import ./helpers { advice, choose_reef, crossed, find_by_hint, follow_hints, moves, open_page, open_prepared, outcome, press_each, send, tides_left, undo_on_hint }

with test_tabs

test "what the lookout and a hint found on The Cathedral outlasts a reload" {
  set_time_limit(120s)
  tab = open_page("/?reef=24")
  send(tab, "right")
  tab.press("l")
  expect advice(tab) == "Staghorn can't reach 1 m in time."
  tab.click("Undo")
  expect crossed(tab) == "right"
  send(tab, "left")
  expect advice(tab) == ""
  tab.click("Undo")
  expect crossed(tab) == "right"
  find_by_hint(tab, "left")
  tab.reload()
  expect crossed(tab) == "left right" and tab.is_checked("Lookout")
}

test "dead ends outlast a win on the spare tide, and a pearl forgets that reef's alone" {
  set_time_limit(120s)
  tab = open_page("/?reef=3")
  find_by_hint(tab, "down")
  expect crossed(tab) == "down"
  send(tab, "left down down left")
  expect outcome(tab)[1] == "It took 4 tides. Do it in 3 for a pearl."
  tab.reload()
  expect crossed(tab) == "down"

  others: List<Text> = ["dead-end/2027-03-01/1:o", "dead-end/30/1:o", "dead-end/wild-3/1:o"]
  for key in others { tab.store(:local, key, "") }
  send(tab, "left down left")
  if each(true, false) { tab.reload() } else { tab.click("Restart") }
  expect moves(tab) == "" and crossed(tab) == ""
  expect tab.stored_keys(:local).filter(key => key.starts_with("dead-end/")) == others
}

test "two tabs both add to a reef's dead ends, and false or unreadable ones count for nothing" {
  set_time_limit(120s)
  (first, second) = (open_page("/?reef=3"), open_page("/?reef=3"))
  send(first, "down")
  find_by_hint(second, "left left")
  first.click("Hint")
  first.reload()
  expect moves(first) == "left" and tides_left(first) == "3 tides left" and crossed(first) == "left"
  first.click("Restart")
  expect crossed(first) == "down"
  second.click("Restart")
  expect crossed(second) == ""

  first.store(:local, "dead-end/3/3:.BB./ooSS/.oo.", "")
  first.store(:local, "dead-end/3/sideways", "[")
  first.reload()
  expect crossed(first) == "down"
}

test "a dead end is saved under its reef's id, the tides left and the reef as it stands" {
  tab = open_page("/?reef=3")
  find_by_hint(tab, "down")
  expect tab.stored_keys(:local) == ["dead-end/3/3:.oB./ooBS/.oo."]
}

test "each day's reef keeps its own dead ends" {
  set_time_limit(120s)
  tab = open_page("/?reef=2028-02-29")
  find_by_hint(tab, "right")
  choose_reef(tab, "Today's reef")
  expect crossed(tab) == ""
  tab.back()
  expect crossed(tab) == "right"
}

test "a tab that's left open doesn't bring back what another's pearl forgot" {
  set_time_limit(120s)
  (idle, winner) = (open_page("/?reef=3"), open_page("/?reef=3"))
  find_by_hint(idle, "down")
  send(winner, "left down left")
  find_by_hint(idle, "left left")
  idle.reload()
  expect crossed(idle) == "left"
  idle.click("Restart")
  expect crossed(idle) == ""
}

test "with no room to save, dead ends last while the reef stays open, and saved ones stay" {
  set_time_limit(120s)
  tab = open_page("/?reef=3")
  find_by_hint(tab, "down")
  tab.set_storage_full(true)
  find_by_hint(tab, "left left")
  tab.click("Restart")
  send(tab, "left")
  expect crossed(tab) == "left"
  tab.reload()
  expect crossed(tab) == "down"
  send(tab, "left")
  expect crossed(tab) == ""
}

test "of the wild reefs, only the one that keeps its game keeps its dead ends" {
  set_time_limit(120s)
  tab = open_page("/?reef=3")
  find_by_hint(tab, "down")
  tab.visit("/?reef=wild-44")
  tab.press("l")
  send(tab, "down")
  expect advice(tab) == "1 rock can't be reached in time." and tab.count(css(".flagged")) == 0
  expect tab.name_of(css(".ocean")).contains("bare rock out of reach, water. At 2 m")
  tab.click("Undo")
  tab.visit("/?reef=wild-0")
  tab.visit("/?reef=wild-44")
  expect crossed(tab) == "down"

  tab.visit("/?reef=wild-0")
  send(tab, "left")
  tab.visit("/?reef=wild-44")
  expect crossed(tab) == ""
  send(tab, "up")
  tab.click("Undo")
  tab.reload()
  expect crossed(tab) == ""
  tab.visit("/?reef=3")
  expect crossed(tab) == "down"
}

test "a wild reef that's displaced saves no dead end, until a current is sent there again" {
  set_time_limit(120s)
  (earlier, later) = (open_page("/?reef=wild-44"), open_page("/?reef=wild-0"))
  send(earlier, "down")
  send(later, "left")
  undo_on_hint(earlier)
  expect crossed(earlier) == "down" and earlier.stored_keys(:local) == ["game/wild"]
  later.reload()
  expect moves(later) == "left"

  send(earlier, "up")
  earlier.reload()
  earlier.click("Undo")
  expect crossed(earlier) == "down"
}

test "a wild reef saves what a pearl forgot again just if it takes its place back from another" {
  set_time_limit(120s)
  is_displaced = each(true, false)
  (idle, winner) = (open_page("/?reef=wild-44"), open_page("/?reef=wild-44"))
  press_each(idle, "l down left z z")
  press_each(winner, "up left right up down")
  expect not winner.stored_keys(:local).any(key => key.starts_with("dead-end/"))
  if is_displaced {
    winner.visit("/?reef=wild-0")
    winner.press("left")
  }

  idle.press("down")
  idle.reload()
  expect moves(idle) == "down" and crossed(idle).contains("left") == is_displaced
}

test "a stuck game is a dead end, and so is each position that leads only to it" {
  set_time_limit(120s)
  tab = open_page("/?reef=wild-44")
  send(tab, "up left up down right")
  tab.reload()
  expect outcome(tab)[0] == "The reef can't spread"
  tab.click("Undo")
  expect crossed(tab) == "right" and advice(tab) == "Every current from here is a dead end."
  tab.click("Undo")
  expect crossed(tab) == "down" and advice(tab) == ""
}

// Each position where a game that gets here can end, whether it's won or lost.
fn endings(here: Position) -> List<Position> {
  onward = Current.all.filter_map(current => here.after(current))
  if onward.is_empty() { [here] } else { onward.flat_map(endings) }
}

// The test's tabs are too slow to store The Cathedral's thousands, which dead_ends.tests tries.
test "with every ending of a reef saved, even its wins, the lookout and hints lead to its pearl" {
  set_time_limit(120s)
  saved = Set.of(endings(Position { reef: charts[3].puzzle.start, tides_left: 5 }))
  tab = open_prepared("/?reef=4", blank => {
    for position in saved { blank.store(:local, "dead-end/4/{position.name()}", "") }
  })

  tab.press("l")
  send(tab, "up")
  expect crossed(tab) == "down right"
  tab.click("Undo")
  follow_hints(tab, 4)
  expect outcome(tab) == ["Reef restored", "A pearl, for taking only 4 tides."]
  expect tab.stored_keys(:local) == ["is_lookout_on", "logbook"]
}
