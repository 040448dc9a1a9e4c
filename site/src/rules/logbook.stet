// The shortest way that the player has found to restore each reef, by the reef's id.
import json { Json }
import ./game { Game }
import ./grid { Current }
import ./puzzle { Puzzle, is_restored }

pub type Logbook { best: Map<Text, List<Current>> = Map() }
pub Logbook is Json

pub fn Logbook.new() -> Logbook { Logbook {} }

// An entry that can't be read is left out. This is none if the text isn't a logbook at all.
pub fn Logbook.read(text: Str) -> Logbook? {
  if json.try_decode<Logbook>(text) is some(whole) { return whole }

  // An entry that repeats a name, or is nested too deep, mustn't spoil the rest either.
  options = json.Options { allow_duplicates: true, keep_deeper_raw: true }
  document = json.parse_with(text, options) catch _ { return none }
  var logbook = Logbook()
  for entry in try document.at("best").as_object() {
    logbook.best[entry.name] = entry.value.decode<List<Current>>() catch _ { continue }
  }

  logbook
}

// The browser may hand back anything, so a way is only given out once it's been tried on its reef.
pub fn Logbook.best_for(self, id: Str, puzzle: Puzzle) -> List<Current>? {
  claim if @best.get(id) is some(way)
      and is_restored(puzzle.start.after_all(way), puzzle.marks)
      and way.size <= puzzle.solution.size + 1 {
    result == some(way)
  } else {
    result is none
  }

  saved = try @best.get(id)
  if puzzle.is_won_by(saved) { saved } else { none }
}

// If this is false, there's no need to generate a reef to ask for its way.
pub fn Logbook.mentions(self, id: Str) -> Bool { @best.has(id) }

pub fn Logbook.record(edit self, id: Str, game: Game) {
  // A win is kept just as it was played, unless there's a shorter one. No other reef is touched.
  spec has_shorter = old @best_for(id, game.puzzle) is some(moves) and moves.size < game.moves.size
  claim if game.status() == :restored and not has_shorter {
    @best_for(id, game.puzzle) == some(game.moves)
  } else {
    identical(self, old self)
  }

  claim every other: Text { other == id or @best.get(other) == (old @best).get(other) }

  // A way that's newly logged restores the game's reef, and in time.
  claim if @best.get(id) != (old @best).get(id) {
    @best.get(id) is some(way) and game.puzzle.is_won_by(way)
  }

  // A win is never thrown away for something that isn't one, whatever was saved before.
  claim if game.status() == :restored {
    @best.get(id) is some(way) and game.puzzle.is_won_by(way) and way.size <= game.moves.size
  }

  // Playing again never loses a reef or makes a record worse.
  claim if old @best_for(id, game.puzzle) is some(moves) {
    @best_for(id, game.puzzle) is some(kept) and kept.size <= moves.size
  }

  if game.status() != :restored { return }
  if @best_for(id, game.puzzle) is some(moves) and moves.size < game.moves.size { return }
  @best[id] = game.moves
}
