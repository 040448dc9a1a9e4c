// Where a game stands, whatever order of currents led there.
import ./game { Game }
import ./grid { Current }
import ./reef { Cell, Reef }
import ./sketch { cell_of, symbol_of }

pub data Position { reef: Reef, tides_left: Size }

pub fn position_of(game: Game) -> Position {
  Position { reef: game.reef(), tides_left: game.tides_left() }
}

// Where the game stood after this many of its moves.
pub fn position_after(game: Game, kept: Int) -> Position {
  claim result.reef == game.puzzle.start.after_all(game.moves[..kept])
  claim result.tides_left == game.tides_left() + game.moves.size - kept

  reef = game.puzzle.start.after_all(game.moves[..kept])
  Position { reef, tides_left: game.puzzle.tide_limit() - kept }
}

// This is none if the current would be refused.
pub fn Position.after(self, current: Current) -> Position? {
  if @tides_left == 0 { return none }
  reef = @reef.after(current)
  if reef == @reef { none } else { Position { reef, tides_left: @tides_left - 1 } }
}

pub proof fn positions_accept_what_games_do(game: Game, current: Current) {
  claim (position_of(game).after(current) is not none) == game.accepts(current)
  claim if position_of(game).after(current) is some(next) {
    next.reef == game.reef().after(current) and next.tides_left == game.tides_left() - 1
  }
}

// The tides left and then the rows, as in "3:.BB./ooSS/.oo.". Players have these saved, so the
// spelling has to stay as it is.
pub fn Position.name(self) -> Text {
  "{@tides_left}:{@reef.rows.map(cells => cells.map(symbol_of).join("")).join("/")}"
}

pub fn Position.parse(name: Str) -> Position? {
  claim never panics

  (tides, some(layout)) = name.cut(':') else return none
  var rows = List<List<Cell>>()
  for line in layout.split('/') {
    var cells = List<Cell>()
    for symbol in line.chars { cells.push(try cell_of("{symbol}")) }
    rows.push(cells)
  }

  Position { reef: Reef { rows }, tides_left: try Size.of(try tides.parse_digits(10)) }
}

expect Position.parse(each("", "3", ":o", "-1:o", "3:oX", "3:é", "99999999999999999999:o")) is none

test "a name reads back as its position" (position: Position) {
  if position.reef.height() > 0 { expect Position.parse(position.name()) == some(position) }
}
