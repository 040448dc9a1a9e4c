// Finds a way to restore a reef by trying every sequence of currents. A puzzle has only a handful
// of tides, so that's quick enough, and it can be proved to miss nothing.
import ./grid { Current, Spot }
import ./puzzle { Mark, is_restored }
import ./reef { Reef }

// No sequence of this many currents, or fewer, restores the reef.
pub spec fn is_hopeless(reef: Reef, marks: [Mark], tides: Int) -> Bool {
  every currents: List<Current> {
    if currents.size <= tides { not is_restored(reef.after_all(currents), marks) }
  }
}

fn way_within(reef: Reef, marks: [Mark], tides: Int) -> List<Current>? {
  require tides >= 0
  claim if result is some(way) {
    way.size <= tides and is_restored(reef.after_all(way), marks)
  }

  claim if result is none { is_hopeless(reef, marks, tides) }

  if is_restored(reef, marks) { return [] }
  if tides == 0 { return none }
  for current in Current.all {
    if way_within(reef.after(current), marks, tides - 1) is some(rest) { return [current] + rest }
  }

  none
}

pub fn shortest_way(reef: Reef, marks: [Mark], tides: Int) -> List<Current>? {
  claim if result is some(way) {
    way.size <= tides and is_restored(reef.after_all(way), marks)
  }

  claim if result is some(way) { is_hopeless(reef, marks, way.size - 1) }
  claim if result is none { is_hopeless(reef, marks, tides) }

  for length in 0..=tides {
    if way_within(reef, marks, length) is some(way) { return way }
  }

  none
}

// The search tries currents that a game would refuse, but a shortest way never begins with one.
pub proof fn first_current_settles(reef: Reef, marks: [Mark], way: [Current]) {
  require way.size > 0 and is_restored(reef.after_all(way), marks)
  require is_hopeless(reef, marks, way.size - 1)
  claim reef.after(way[0]) != reef and not reef.is_covered()

  // If it settled nothing, the rest of the way would do without it.
  prove not is_restored(reef.after_all(way[1..]), marks)
}
