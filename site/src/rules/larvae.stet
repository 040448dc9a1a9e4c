// The journey of each larva in a tide, for the picture to show.
import ./grid { Current, Spot }
import ./reef { Kind, Reef }

// A larva that finds no bare rock drifts to the end of its range, and is lost.
pub type Fate = settles | outraced | lost

pub data Larva { kind: Kind, from: Spot, to: Spot, distance: Int, fate: Fate }

// There's one for each living coral.
pub fn larvae_of(reef: Reef, current: Current) -> List<Larva> {
  reef.rocks().filter_map(spot => larva_from(reef, spot, current))
}

pub fn larva_from(reef: Reef, from: Spot, current: Current) -> Larva? {
  :coral(kind) = reef.at(from) else return none
  for distance in 1..=kind.range {
    to = from.downstream(current, distance)
    if reef.at(to) != :bare { continue }
    is_first = reef.parent_of(to, current)?.distance == distance
    return Larva { kind, from, to, distance, fate: if is_first { :settles } else { :outraced } }
  }

  Larva { kind, from, to: from.downstream(current, kind.range), distance: kind.range, fate: :lost }
}
