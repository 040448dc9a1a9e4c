// The shortest way that the player has found to restore each reef, by the reef's id.
import json { Json }
import ./game { Game }
import ./grid { Current }
import ./puzzle { is_restored }

pub type Logbook { best: Map<Text, List<Current>> = Map() }
pub Logbook is Json

pub fn Logbook.new() -> Logbook { Logbook {} }

pub fn Logbook.best_for(self, id: Str) -> List<Current>? { @best.get(id) }

pub fn Logbook.record(edit self, id: Str, game: Game) {
  // A win is kept just as it was played, unless there's a shorter one. No other reef is touched.
  spec has_shorter = old @best_for(id) is some(moves) and moves.size < game.moves.size
  claim if game.status() == :restored and not has_shorter {
    @best_for(id) == some(game.moves)
  } else {
    identical(self, old self)
  }

  claim every other: Text {
    other == id or @best_for(other) == (old self).best_for(other)
  }

  // A way that's newly logged restores the game's reef, and in time.
  claim if @best_for(id) != old @best_for(id) {
    @best_for(id) is some(way)
      and is_restored(game.puzzle.start.after_all(way), game.puzzle.marks)
      and way.size <= game.puzzle.tide_limit()
  }

  // A win is never thrown away for something that isn't one, whatever was saved before.
  claim if game.status() == :restored { @best.get(id) is some(way) and game.puzzle.is_won_by(way) }

  // Playing again never loses a reef or makes a record worse.
  claim every reef, moves in old @best { @best.get(reef) is some(kept) and kept.size <= moves.size }
  claim if game.status() == :restored {
    @best.get(id) is some(kept) and kept.size <= game.moves.size
  } else {
    identical(self, old self)
  }

  if game.status() != :restored { return }
  if @best.get(id) is some(moves) and moves.size < game.moves.size { return }
  @best[id] = game.moves
}
