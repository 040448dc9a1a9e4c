// Found dead ends, as the browser keeps them. Each is a key of its own, which holds nothing. So
// tabs can add to them at the same moment, and one that can't be read costs no other. saving.stet
// decides which are added.
import ./dive { Dive }
import ./rules/dead_ends { DeadEnds }
import ./rules/position { Position }
import ./rules/puzzle { Puzzle }

fn prefix_of(dive: Dive) -> Text { "dead-end/{dive.id()}/" }

pub fn open(dive: Dive, puzzle: Puzzle) -> DeadEnds {
  claim result.marks == puzzle.marks
  claim never uses Storage.set

  prefix = prefix_of(dive)
  saved = Storage.keys(:local).filter_map(key => Position.parse(try key.strip_prefix(prefix)))
  DeadEnds(puzzle.marks, saved)
}

pub fn add(dive: Dive, positions: [Position]) {
  // No game is touched, nor the logbook, and nothing that's saved is removed.
  claim before Storage.set(_, key, value) { key.starts_with("dead-end/") and value is not none }

  // If there's no room, play goes on.
  for position in positions {
    _ = Storage.set(:local, prefix_of(dive) + position.name(), "")
  }
}

pub fn forget(dive: Dive) {
  claim before Storage.set(_, key, _) {
    key.starts_with(prefix_of(dive)) and key.starts_with("dead-end/")
  }

  prefix = prefix_of(dive)
  for key in Storage.keys(:local) {
    if key.starts_with(prefix) { _ = Storage.set(:local, key, none) }
  }
}

pub fn forget_other_wild_reefs(dive: Dive) {
  prefix = prefix_of(dive)
  for key in Storage.keys(:local) {
    if key.starts_with("dead-end/wild-") and not key.starts_with(prefix) {
      _ = Storage.set(:local, key, none)
    }
  }
}
