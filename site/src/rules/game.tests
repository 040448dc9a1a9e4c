import ../atlas/atlas { charts }
import ./helpers { Attempt, funnel, hourglass, sent_on, sketched }
import ./puzzle { Mark }
import ./sketch

test "a puzzle is refused unless its own currents restore it" {
  start = sketch.read("B o S\n. o .")
  marks = [Mark { kind: :brain, row: 1 }]
  expect Puzzle.of(start, marks, [:right]) is none
  expect Puzzle.of(start, marks, [:left, :down]) is none
  expect Puzzle.of(start, [Mark { kind: :brain, row: 2 }], [:right, :down]) is none
}

test "a puzzle is refused if one of its own currents settles nothing" {
  start = sketch.read("B o S\n. o .")
  expect Puzzle.of(start, [], [:up, :right, :down]) is none
  expect Puzzle.of(start, [], [:right, :down, :down]) is none
}

test "a reef is restored once it's covered and its marks are reached" {
  expect sent_on(funnel, [:right]).status() == :playing
  expect sent_on(funnel, [:right, :down]).status() == :restored
}

test "covering the reef with the wrong kind doesn't restore it" {
  game = sent_on(funnel, [:left, :down])
  expect game.status() == :misplaced
  expect game.puzzle.marks[0].progress(game.reef()) == :missed
}

test "a current that settles nothing costs no tide" {
  expect sent_on(funnel, [:up, :down]).tides_left() == 3
}

test "there's one spare tide, and none after it" {
  var game = Game(hourglass)
  for current in [Current.left, :right, :down, :down, :left] { expect game.play(current) }
  expect game.status() == :out_of_tides
  expect not game.play(:right)
}

test "a game is stuck once bare rocks remain that no current would settle" {
  // Only the staghorn's range gets from the middle rock to the bottom one.
  var game = Game(sketched("B o S\n. . .\n. o .", [], [:left, :down]))
  expect game.play(:right) and game.status() == :stuck and game.tides_left() == 2
  expect not game.play(each(Current.all))
  expect Game.resume(game.puzzle, game.moves) == game
}

test "undo takes back one move, and restart takes back all" {
  var game = sent_on(funnel, [:right, :down])
  game.undo()
  expect sketch.write(game.reef()) == "B B S\n. o ."
  game.restart()
  game.undo()
  expect game == Game(funnel)
}

test "a game that's under way or lost is resumed as it was" {
  saved: List<Current> = each([], [:right], [:left, :down])
  expect Game.resume(funnel, saved).moves == saved
}

test "a saved game starts afresh if a current is refused, or the reef is restored" {
  saved: List<Current> =
    each([:up], [:right, :up], [:left, :down, :down], [:right, :down], List.filled(50_000, :left))

  expect Game.resume(funnel, saved) == Game(funnel)
}

test "taking out a tide moves the later ones up" {
  var game = sent_on(charts[3].puzzle, [:up, :down, :down, :left, :up])
  expect game.status() == :out_of_tides
  game.take_out(0)
  expect game.moves == [:down, :down, :left, :up] and game.reef().coral_count() == 8
}

test "a later current that would now settle nothing goes too, and those after it stay" {
  puzzle = sketched("o B o\n. . o", [], [:right, :down, :left])
  var game = sent_on(puzzle, puzzle.solution)
  game.take_out(0)
  expect game.moves == [:left] and game.tides_left() == 3
  expect sketch.write(game.reef()) == "B B o\n. . o"
}

test "taking out any tide leaves the game of a player who never sent it" (
  chart: u8,
  currents: Attempt,
) {
  puzzle = charts[Int(chart) % charts.size].puzzle
  whole = sent_on(puzzle, currents)
  for tide in 0..whole.moves.size {
    var game = copy whole, others = copy whole.moves
    game.take_out(tide)
    _ = others.remove(tide)
    expect game == sent_on(puzzle, others) and game.reef() == puzzle.start.after_all(others)
  }
}

// Each win that a game can go on to.
fn wins_from(game: Game) -> List<Game> {
  if game.status() == :restored { return [game] }
  var wins = List<Game>()
  for current in Current.all {
    var next = copy game
    if next.play(current) { wins.extend(wins_from(next)) }
  }

  wins
}

fn has_a_tide_to_spare(win: Game) -> Bool {
  for tide in 0..win.moves.size {
    var game = copy win
    game.take_out(tide)
    if game.status() == :restored and game.puzzle.earns_pearl(game.moves) { return true }
  }

  false
}

test "of the 277 charted wins on the spare tide, 184 are a pearl with one tide taken out" {
  set_time_limit(120s)
  wins =
    charts.flat_map(chart => wins_from(Game(chart.puzzle))).filter(win => win.tides_left() == 0)
  expect wins.size == 277 and wins.count(has_a_tide_to_spare) == 184
}
