// What to tell a player who asks for help.
import ./game { Game }
import ./grid { Current }
import ./position { position_after }
import ./solver { first_current_settles, is_hopeless, shortest_way }

pub type Hint = send(Current) | undo(tides: Int)

// All that a hint promises the player.
pub spec fn Hint.is_true_of(self, game: Game) -> Bool {
  match self {
    :send(current) => game.accepts(current) and begins_shortest_way(game, current)
    :undo(tides) => 1 <= tides <= game.moves.size
      and not is_lost_after(game, game.moves.size - tides)
      and every kept in game.moves.size - tides + 1..=game.moves.size { is_lost_after(game, kept) }
  }
}

spec fn begins_shortest_way(game: Game, current: Current) -> Bool {
  any tides in 0..game.tides_left() {
    is_hopeless(game.reef(), game.puzzle.marks, tides)
      and not is_hopeless(game.reef().after(current), game.puzzle.marks, tides)
  }
}

// The reef can't be restored in time if the player keeps this many of their moves.
spec fn is_lost_after(game: Game, kept: Int) -> Bool {
  reef = game.puzzle.start.after_all(game.moves[..kept])
  is_hopeless(reef, game.puzzle.marks, game.puzzle.tide_limit() - kept)
}

// Names the next current on a shortest way, or else the fewest tides to take back so that there's a
// way again. It's none if the reef is already restored.
pub fn hint_for(game: Game) -> Hint? {
  claim if result is some(hint) { hint.is_true_of(game) }
  claim (result is none) == (game.status() == :restored)
  claim terminates
  claim never panics except ["deep recursion"]

  if way_after(game, game.moves.size) is some(way) {
    current = try way.first()
    proof first_current_settles(game.reef(), game.puzzle.marks, way)
    return :send(current)
  }

  for kept in reverse 1..game.moves.size {
    if way_after(game, kept) is not none { return :undo(game.moves.size - kept) }
  }

  // The start needs no search, since the puzzle's own solution works from there.
  :undo(game.moves.size)
}

// A shortest way to finish in time, if the player kept only this many of their moves.
fn way_after(game: Game, kept: Int) -> List<Current>? {
  position = position_after(game, kept)
  shortest_way(position.reef, game.puzzle.marks, position.tides_left)
}
