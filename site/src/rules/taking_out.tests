import ../atlas/atlas { charts }
import ./helpers { Attempt, sent_on, sketched }
import ./sketch

test "taking out a tide moves the later ones up" {
  var game = sent_on(charts[3].puzzle, [:up, :down, :down, :left, :up])
  expect game.status() == :out_of_tides
  take_out(edit game, 0)
  expect game.moves == [:down, :down, :left, :up] and game.reef().coral_count() == 8
}

test "a later current that would now settle nothing goes too, and those after it stay" {
  puzzle = sketched("o B o\n. . o", [], [:right, :down, :left])
  var game = sent_on(puzzle, puzzle.solution)
  take_out(edit game, 0)
  expect game.moves == [:left] and game.tides_left() == 3
  expect sketch.write(game.reef()) == "B B o\n. . o"
}

test "taking out any tide leaves the game of a player who never sent it" (
  chart: u8,
  currents: Attempt,
) {
  puzzle = charts[Int(chart) % charts.size].puzzle
  whole = sent_on(puzzle, currents)
  for tide in 0..whole.moves.size {
    var game = copy whole, others = copy whole.moves
    take_out(edit game, tide)
    _ = others.remove(tide)
    expect game == sent_on(puzzle, others) and game.reef() == puzzle.start.after_all(others)
  }
}

// Each win that a game can go on to.
fn wins_from(game: Game) -> List<Game> {
  if game.status() == :restored { return [game] }
  var wins = List<Game>()
  for current in Current.all {
    var next = copy game
    if next.play(current) { wins.extend(wins_from(next)) }
  }

  wins
}

fn has_a_tide_to_spare(win: Game) -> Bool {
  for tide in 0..win.moves.size {
    var game = copy win
    take_out(edit game, tide)
    if game.status() == :restored and game.puzzle.earns_pearl(game.moves) { return true }
  }

  false
}

test "of the 277 charted wins on the spare tide, 184 are a pearl with one tide taken out" {
  set_time_limit(120s)
  wins =
    charts.flat_map(chart => wins_from(Game(chart.puzzle))).filter(win => win.tides_left() == 0)
  expect wins.size == 277 and wins.count(has_a_tide_to_spare) == 184
}
