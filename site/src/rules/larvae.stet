// The journey of each larva in a tide, for the picture to show.
import ./grid { Current, Spot }
import ./reef { Kind, Reef }

// A larva that finds no bare rock drifts to the end of its range, and is lost.
pub type Fate = settles | outraced | lost

pub data Larva { kind: Kind, from: Spot, to: Spot, distance: Int, fate: Fate }

// The larvae that settle are just the corals that the tide adds, by rock and by color.
pub spec fn foretells(larvae: [Larva], reef: Reef, current: Current) -> Bool {
  next = reef.after(current)
  is_true = every larva in larvae {
    if larva.fate == :settles {
      reef.at(larva.to) == :bare and next.at(larva.to) == :coral(larva.kind)
    }
  }

  is_complete = every rock: Spot {
    if next.at(rock) != reef.at(rock) { one_settles_on(rock, larvae) }
  }

  is_true and is_complete
}

spec fn one_settles_on(rock: Spot, larvae: [Larva]) -> Bool {
  any larva in larvae { larva.fate == :settles and larva.to == rock }
}

// There's one for each living coral.
pub fn larvae_of(reef: Reef, current: Current) -> List<Larva> {
  claim foretells(result, reef, current)

  larvae = reef.rocks().filter_map(spot => larva_from(reef, spot, current))

  // A new coral's larva is the one from its parent.
  prove every rock: Spot {
    if reef.after(current).at(rock) != reef.at(rock) { one_settles_on(rock, larvae) }
  } by {
    if reef.at(rock) == :bare and reef.parent_of(rock, current) is some(parent) {
      from = rock.upstream(current, parent.distance)
      prove reef.rocks().has(from)
      prove larva_from(reef, from, current) is some(larva)
        and larva.fate == :settles
        and larva.to == rock
    }
  }

  larvae
}

fn larva_from(reef: Reef, from: Spot, current: Current) -> Larva? {
  :coral(kind) = reef.at(from) else return none
  for distance in 1..=kind.range {
    to = from.downstream(current, distance)
    if reef.at(to) != :bare { continue }
    is_first = reef.parent_of(to, current)?.distance == distance
    return Larva { kind, from, to, distance, fate: if is_first { :settles } else { :outraced } }
  }

  Larva { kind, from, to: from.downstream(current, kind.range), distance: kind.range, fate: :lost }
}
