import ../atlas/atlas { charts }

type Place = Int where 0 <= it <= 3

// The text of a logbook that has the first three reefs' solutions, and these entries among them.
fn logbook_with(others: [(Place, Text)]) -> Text {
  var entries = List.filled_by(3, i => "\"{i + 1}\":{json.encode(charts[i].puzzle.solution)}")
  for (place, entry) in others { entries.insert(place, entry) }
  `{"best":{` + entries.join(",") + "}}"
}

fn keeps_the_three_wins(text: Str) -> Bool {
  logbook = Logbook.read(text) else return false
  for i in 0..3 {
    puzzle = charts[i].puzzle
    if logbook.best_for("{i + 1}", puzzle) != some(puzzle.solution) { return false }
  }

  true
}

test "a reef's win is read, whatever the other entries hold" (
  others: List<(Place, Text, json.Sample)>,
) {
  entries = others
    .filter(((_, id, _)) => id is not ("1" | "2" | "3"))
    .map(((place, id, value)) => (place, "{json.quote(id)}:{value.tree().json()}"))
  expect keeps_the_three_wins(logbook_with(entries))
}

test "a reef's win is read beside entries that are odd even as JSON" {
  deep = "[".repeat(50_000) + "]".repeat(50_000)
  value = each(`["up",null]`, `1e999`, `["\ud800"]`, `{"a":1,"a":2}`, `7,"13":["up"]`, deep[..])
  expect keeps_the_three_wins(logbook_with([(each(0..=3), `"13":` + value)]))
}

expect Logbook.read(each("", "not a logbook", "[]", "7", `{"best":7}`, `{"best":{"1":[`)) is none
expect Logbook.read(each(`{}`, `{"best":null}`, `{"best":{}}`)) == some(Logbook())
