// The dead ends that a player has found on one reef, and the currents that lead to them.
import ./game { Game }
import ./grid { Current }
import ./position { Position, position_of }
import ./puzzle { Mark, is_restored }
import ./reach { Goal, eluding_goals_are_out_of_reach, out_of_reach }
import ./solver { is_hopeless }

pub type DeadEnds {
  pub readonly marks: List<Mark>,

  // What was met in play or read from the browser, which may hand back anything. None of it is
  // believed until it has been searched, and that waits until a cross depends on it.
  pub readonly noted: Set<Position>,

  // The dead ends that have been confirmed, so that none is searched twice.
  confirmed: Set<Position> = Set(),
}
  claim every position in @confirmed { is_found(position, @noted, @marks) }

// A position is found if it's noted and really is hopeless, or if it accepts at least one current,
// and all that it accepts lead to found dead ends.
spec fn is_found(position: Position, noted: Set<Position>, marks: [Mark]) -> Bool {
  decreases position.tides_left

  is_met = noted.has(position) and is_hopeless(position.reef, marks, position.tides_left)
  has_a_way_on = any current: Current { position.after(current) is not none }
  all_ways_end = every current: Current {
    if position.after(current) is some(next) { is_found(next, noted, marks) }
  }

  is_met or (has_a_way_on and all_ways_end)
}

// Whatever was noted, the reef can't be restored in time from a position that's found.
proof fn found_is_hopeless(position: Position, noted: Set<Position>, marks: [Mark]) {
  require is_found(position, noted, marks)
  claim is_hopeless(position.reef, marks, position.tides_left)
  decreases position.tides_left

  if not is_hopeless(position.reef, marks, position.tides_left) {
    prove every current: Current {
      if position.after(current) is some(next) { is_hopeless(next.reef, marks, next.tides_left) }
    } by {
      if position.after(current) is some(next) { found_is_hopeless(next, noted, marks) }
    }

    eluding_goals_are_out_of_reach(Goal.restoration(marks), position.reef, position.tides_left)
  }
}

// Noting more never loses a dead end.
proof fn found_stays_found(
  position: Position,
  noted: Set<Position>,
  more: Set<Position>,
  marks: [Mark],
) {
  require is_found(position, noted, marks) and every known in noted { more.has(known) }
  claim is_found(position, more, marks)
  decreases position.tides_left

  prove every current: Current {
    if position.after(current) is some(next) and is_found(next, noted, marks) {
      is_found(next, more, marks)
    }
  } by {
    if position.after(current) is some(next) and is_found(next, noted, marks) {
      found_stays_found(next, noted, more, marks)
    }
  }
}

pub fn DeadEnds.new(marks: [Mark], saved: [Position]) -> DeadEnds {
  claim result.marks == marks
  claim every position: Position { result.noted.has(position) == saved.has(position) }

  DeadEnds { marks, noted: Set.of(saved) }
}

// Notes what the player has just met, and brings the crosses up to date for where the game stands.
pub fn DeadEnds.update(edit self, game: Game, met: [Position]) {
  require game.puzzle.marks == @marks
  claim @marks == old @marks
  claim every position: Position {
    @noted.has(position) == ((old @noted).has(position) or met.has(position))
  }

  // An arrow is crossed just when its current would be accepted and leads to a found dead end.
  claim every current: Current {
    @crosses(game, current)
      == (position_of(game).after(current) is some(next) and is_found(next, @noted, @marks))
  }

  @noted.extend(met)
  prove every known in @confirmed { is_found(known, @noted, @marks) } by {
    found_stays_found(known, old @noted, @noted, @marks)
  }

  here = position_of(game)
  for tried, current in Current.all {
    invariant every known in @confirmed { is_found(known, @noted, @marks) }
    invariant every earlier in Current.all[..tried] {
      if here.after(earlier) is some(next) and is_found(next, @noted, @marks) {
        @confirmed.has(next)
      }
    }

    if here.after(current) is some(next) { _ = confirm(next, @noted, @marks, edit @confirmed) }
  }
}

fn confirm(
  position: Position,
  noted: Set<Position>,
  marks: [Mark],
  edit confirmed: Set<Position>,
) -> Bool {
  proved require every known in confirmed { is_found(known, noted, marks) }
  claim result == is_found(position, noted, marks) and result == confirmed.has(position)
  claim every known in confirmed { is_found(known, noted, marks) }
  claim every known in old confirmed { confirmed.has(known) }

  if confirmed.has(position) { return true }
  is_met = noted.has(position) and cannot_be_restored(position, marks)
  if not is_met {
    var has_a_way_on = false
    for current in Current.all {
      next = position.after(current) else continue
      if not confirm(next, noted, marks, edit confirmed) { return false }
      has_a_way_on = true
    }

    if not has_a_way_on { return false }
  }

  confirmed.add(position)
  true
}

// The solver would answer this too, but more slowly. It looks for a shortest way, so it searches
// again for each length, and it tries the currents that a game would refuse.
fn cannot_be_restored(position: Position, marks: [Mark]) -> Bool {
  claim result == is_hopeless(position.reef, marks, position.tides_left)

  not out_of_reach([:restoration(copy marks)], position.reef, position.tides_left).is_empty()
}

pub fn DeadEnds.crosses(self, game: Game, current: Current) -> Bool {
  require game.puzzle.marks == @marks

  // A crossed current can never lead to a win in time, whatever was saved.
  claim if result {
    every rest: List<Current> {
      if rest.size < game.tides_left() {
        not is_restored(game.reef().after(current).after_all(rest), game.puzzle.marks)
      }
    }
  }

  claim if result { game.accepts(current) }

  next = position_of(game).after(current) else return false
  if not @confirmed.has(next) { return false }
  proof found_is_hopeless(next, @noted, @marks)
  true
}
