// The shortest way that the player has found to restore each reef, by the reef's id.
import json { Json }
import ./game { Game }
import ./grid { Current }

pub type Logbook { best: Map<Text, List<Current>> = Map() }
pub Logbook is Json

pub fn Logbook.new() -> Logbook { Logbook {} }

pub fn Logbook.best_for(self, id: Str) -> List<Current>? { @best.get(id) }

pub fn Logbook.record(edit self, id: Str, game: Game) {
  // Playing again never loses a reef or makes a record worse.
  claim every reef, moves in old @best { @best.get(reef) is some(kept) and kept.size <= moves.size }
  claim if game.status() == :restored {
    @best.get(id) is some(kept) and kept.size <= game.moves.size
  } else {
    identical(self, old self)
  }

  if game.status() != :restored { return }
  if @best.get(id) is some(moves) and moves.size < game.moves.size { return }
  @best[id] = game.moves
}
