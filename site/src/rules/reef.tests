import ./sketch

fn tide(before: Str, current: Current) -> Text { sketch.write(sketch.read(before).after(current)) }

test "a larva settles the first bare rock downstream, and no other" {
  expect tide("o P o o", :right) == "o P P o"
  expect tide("o o P o", :left) == "o P P o"
  expect tide("o\nP\no\no", :down) == "o\nP\nP\no"
  expect tide("o\no\nP\no", :up) == "o\nP\nP\no"
}

test "each kind reaches as far as its range, and no further" {
  expect tide("B o\nS . o\nF . . o\nP . . . o", :right) == "B B\nS . S\nF . . F\nP . . . P"
  too_far = "B . o\nS . . o\nF . . . o\nP . . . . o"
  expect tide(too_far, :right) == too_far
}

test "the larva with the shortest trip wins, and the loser doesn't go on to the next rock" {
  expect tide("P B o o", :right) == "P B B o"
}

test "a larva passes over a nearer coral that can't reach the rock" {
  expect tide("F B . o", :right) == "F B . F"
}

test "a new coral waits for the next tide" { expect tide("B o o", :right) == "B B o" }

// Plays a tide as the brief tells it: each coral sends a larva, and then each rock picks a winner.
fn plain_tide(reef: Reef, current: Current) -> Reef {
  (across, down) = match current {
    :left => (-1, 0)
    :right => (1, 0)
    :up => (0, -1)
    :down => (0, 1)
  }

  var arrivals = Map<Spot, List<(Int, Kind)>>()
  for from in reef.rocks() {
    :coral(kind) = reef.at(from) else continue
    for distance in 1..=kind.range {
      to = Spot { column: from.column + across * distance, row: from.row + down * distance }
      if reef.at(to) != :bare { continue }
      arrivals.get_or_insert(to, []).push((distance, kind))
      break
    }
  }

  var next = reef
  for rock, larvae in arrivals {
    (_, kind) = larvae.min_by(larva => larva.0) else panic("no larva arrived")
    next.rows[rock.row][rock.column] = :coral(kind)
  }

  next
}

test "a tide agrees with a plain telling of the rules" (reef: Reef, current: Current) {
  expect reef.after(current) == plain_tide(reef, current)
}

test "a tide at most doubles the corals" (reef: Reef, current: Current) {
  expect reef.after(current).coral_count() <= 2 * reef.coral_count()
}
