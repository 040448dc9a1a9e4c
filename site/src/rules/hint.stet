// What to tell a player who asks for help.
import ./game { Game }
import ./grid { Current }
import ./solver { is_hopeless, shortest_way }

pub type Hint = send(Current) | undo(tides: Int)

// Names the next current on a shortest way, or else the fewest tides to take back so that there's a
// way again. It's none if the reef is already restored.
pub fn hint_for(game: Game) -> Hint? {
  spec marks = game.puzzle.marks
  claim if result is some(:send(current)) {
    not is_hopeless(game.reef().after(current), marks, game.tides_left() - 1)
  }

  claim if result is some(:undo(_)) { is_hopeless(game.reef(), marks, game.tides_left()) }
  claim (result is none) == (game.status() == :restored)

  if way_after(game, game.moves.size) is some(way) { return :send(try way.first()) }
  for kept in reverse 1..game.moves.size {
    if way_after(game, kept) is not none { return :undo(game.moves.size - kept) }
  }

  // The start needs no search, since the puzzle's own solution works from there.
  :undo(game.moves.size)
}

// A shortest way to finish in time, if the player kept only this many of their moves.
fn way_after(game: Game, kept: Int) -> List<Current>? {
  reef = game.puzzle.start.after_all(game.moves[..kept])
  shortest_way(reef, game.puzzle.marks, game.puzzle.tide_limit() - kept)
}
