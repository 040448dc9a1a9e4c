// Where a game stands, whatever order of currents led there.
import ./game { Game }
import ./grid { Current }
import ./reef { Reef }

pub data Position { reef: Reef, tides_left: Size }

pub fn position_of(game: Game) -> Position {
  Position { reef: game.reef(), tides_left: game.tides_left() }
}

// Where the game stood after this many of its moves.
pub fn position_after(game: Game, kept: Int) -> Position {
  reef = game.puzzle.start.after_all(game.moves[..kept])
  Position { reef, tides_left: game.puzzle.tide_limit() - kept }
}

// This is none if the current would be refused.
pub fn Position.after(self, current: Current) -> Position? {
  if @tides_left == 0 { return none }
  reef = @reef.after(current)
  if reef == @reef { none } else { Position { reef, tides_left: @tides_left - 1 } }
}

pub proof fn positions_accept_what_games_do(game: Game, current: Current) {
  claim (position_of(game).after(current) is not none) == game.accepts(current)
}
