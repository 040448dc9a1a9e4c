import ./helpers { funnel, hourglass, sent_on, sketched }
import ./puzzle { Mark }
import ./sketch

test "a puzzle is refused unless its own currents restore it" {
  start = sketch.read("B o S\n. o .")
  marks = [Mark { kind: :brain, row: 1 }]
  expect Puzzle.of(start, marks, [:right]) is none
  expect Puzzle.of(start, marks, [:left, :down]) is none
  expect Puzzle.of(start, [Mark { kind: :brain, row: 2 }], [:right, :down]) is none
}

test "a puzzle is refused if one of its own currents settles nothing" {
  start = sketch.read("B o S\n. o .")
  expect Puzzle.of(start, [], [:up, :right, :down]) is none
  expect Puzzle.of(start, [], [:right, :down, :down]) is none
}

test "a reef is restored once it's covered and its marks are reached" {
  expect sent_on(funnel, [:right]).status() == :playing
  expect sent_on(funnel, [:right, :down]).status() == :restored
}

test "covering the reef with the wrong kind doesn't restore it" {
  game = sent_on(funnel, [:left, :down])
  expect game.status() == :misplaced
  expect game.puzzle.marks[0].progress(game.reef()) == :missed
}

test "a current that settles nothing costs no tide" {
  expect sent_on(funnel, [:up, :down]).tides_left() == 3
}

test "there's one spare tide, and none after it" {
  var game = Game(hourglass)
  for current in [Current.left, :right, :down, :down, :left] { expect game.play(current) }
  expect game.status() == :out_of_tides
  expect not game.play(:right)
}

test "a game is stuck once bare rocks remain that no current would settle" {
  // Only the staghorn's range gets from the middle rock to the bottom one.
  var game = Game(sketched("B o S\n. . .\n. o .", [], [:left, :down]))
  expect game.play(:right) and game.status() == :stuck and game.tides_left() == 2
  expect not game.play(each(Current.all))
  expect Game.resume(game.puzzle, game.moves) == game
}

test "undo takes back one move, and restart takes back all" {
  var game = sent_on(funnel, [:right, :down])
  game.undo()
  expect sketch.write(game.reef()) == "B B S\n. o ."
  game.restart()
  game.undo()
  expect game == Game(funnel)
}

test "a game that's under way or lost is resumed as it was" {
  saved: List<Current> = each([], [:right], [:left, :down])
  expect Game.resume(funnel, saved).moves == saved
}

test "a saved game starts afresh if a current is refused, or the reef is restored" {
  saved: List<Current> =
    each([:up], [:right, :up], [:left, :down, :down], [:right, :down], List.filled(50_000, :left))

  expect Game.resume(funnel, saved) == Game(funnel)
}
