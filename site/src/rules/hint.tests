import ./puzzle { Mark, Puzzle }
import ./sketch

// It takes four tides if the coral goes down first, and six if it goes across first.
fn hourglass(moves: [Current]) -> Game {
  start = sketch.read("o B o\n. o .\no o o")
  var game = Game(Puzzle.of(start, [], [:down, :down, :left, :right]) else panic("no solution"))
  for current in moves { expect game.play(current) }
  game
}

test "a hint gives the next current of a shortest way" {
  expect hint_for(hourglass([])) == some(:send(:down))
  expect hint_for(hourglass([:down, :down, :right])) == some(:send(:left))
}

test "a hint counts on the spare tide" { expect hint_for(hourglass([:left])) == some(:send(:down)) }

test "when there's no way on, a hint says how far to go back" {
  expect hint_for(hourglass([:left, :right])) == some(:undo(1))
  expect hint_for(hourglass([:left, :right, :down, :down, :left])) == some(:undo(4))
}

test "a hint takes back no more tides than it has to" {
  expect hint_for(hourglass([:down, :left, :right])) == some(:undo(1))
  expect hint_for(hourglass([:down, :left, :right, :down, :left])) == some(:undo(3))
}

test "a hint goes back to the start if the first tide lost a mark" {
  start = sketch.read("B o S\n. o .")
  marks = [Mark { kind: :brain, row: 1 }]
  var game = Game(Puzzle.of(start, marks, [:right, :down]) else panic("no solution"))
  expect game.play(:left) and game.play(:down)
  expect hint_for(game) == some(:undo(2))
}

test "a restored reef needs no hint" {
  expect hint_for(hourglass([:down, :down, :left, :right])) is none
}

test "following hints restores the reef, after any moves" (moves: List<Current>) {
  var game = hourglass([])
  for current in moves { _ = game.play(current) }
  if hint_for(game) is some(:undo(tides)) {
    for _ in 0..tides { game.undo() }
  }

  while hint_for(game) is some(:send(current)) { expect game.play(current) }
  expect game.status() == :restored
}
