// The rules of a tide as the brief words them, each proved for every reef and every current. They
// have README.md's numbers. Rule 6, that every target comes from a real sequence of currents, is
// the claim on Puzzle in puzzle.stet.
//
// reef.stet looks upstream from each rock. These look downstream from each coral, as a player does.
import ./grid { Current, Spot }
import ./reef { Reef }

// There's a coral at `from`, and the first bare rock downstream of it is `distance` spaces away,
// which is within its range.
spec fn sends_larva(reef: Reef, current: Current, from: Spot, distance: Int) -> Bool {
  reef.at(from) is :coral(kind)
    and 1 <= distance <= kind.range
    and reef.at(from.downstream(current, distance)) == :bare
    and every nearer in 1..distance { reef.at(from.downstream(current, nearer)) != :bare }
}

spec fn gets_larva(reef: Reef, current: Current, rock: Spot, distance: Int) -> Bool {
  sends_larva(reef, current, rock.upstream(current, distance), distance)
}

// Rule 1. Every living coral seeds the first bare rock in its range, though a rival may win it.
pub proof fn every_coral_takes_part(reef: Reef, current: Current, from: Spot, distance: Int) {
  require sends_larva(reef, current, from, distance)
  claim reef.after(current).at(from.downstream(current, distance)) is :coral(_)
}

// Rule 2. New corals wait for the next tide, since a rock is only settled by a larva from a coral
// that was alive before this one.
pub proof fn no_coral_without_a_larva(reef: Reef, current: Current, rock: Spot) {
  require reef.after(current).at(rock) != reef.at(rock)
  claim any distance in 1..=4 { gets_larva(reef, current, rock, distance) }
}

// And then they join in, since each move is one tide on the reef that the earlier ones left.
pub proof fn one_tide_for_each_move(reef: Reef, moves: [Current], current: Current) {
  require moves.size < Size.max_items()
  claim reef.after_all(moves + [current]) == reef.after_all(moves).after(current)

  if moves.size > 0 {
    one_tide_for_each_move(reef.after(moves[0]), moves[1..], current)
  }
}

// Rule 3. A coral's larva has just one place to land. No rock is settled without a larva, so each
// coral seeds at most one.
pub proof fn one_larva_for_each_coral(reef: Reef, current: Current, from: Spot, a: Int, b: Int) {
  require sends_larva(reef, current, from, a) and sends_larva(reef, current, from, b)
  claim a == b
}

// Rule 4. A settled rock never changes color, water stays water, and no rock washes away.
pub proof fn only_bare_rock_changes(reef: Reef, current: Current, spot: Spot) {
  claim if reef.at(spot) != :bare { reef.after(current).at(spot) == reef.at(spot) }
  claim if reef.at(spot) == :bare { reef.after(current).at(spot) != :water }
}

// However many tides follow, a settled rock keeps its color, and water stays water.
pub proof fn only_bare_rock_ever_changes(reef: Reef, currents: [Current], spot: Spot) {
  require reef.at(spot) != :bare
  claim reef.after_all(currents).at(spot) == reef.at(spot)

  if currents.size > 0 {
    only_bare_rock_ever_changes(reef.after(currents[0]), currents[1..], spot)
  }
}

// Rule 5. When larvae compete, the one that traveled the shortest distance wins.
pub proof fn shortest_trip_wins(reef: Reef, current: Current, rock: Spot, distance: Int) {
  require gets_larva(reef, current, rock, distance)
  require every nearer in 1..distance { not gets_larva(reef, current, rock, nearer) }
  claim reef.after(current).at(rock) == reef.at(rock.upstream(current, distance))
}
