import ./helpers { funnel, hourglass, sent_on }
import ./puzzle { Puzzle }

fn hint_after(puzzle: Puzzle, moves: [Current]) -> Hint? {
  game = sent_on(puzzle, moves)
  expect game.moves == moves
  hint_for(game)
}

test "a hint gives the next current of a shortest way" {
  expect hint_after(hourglass, []) == some(:send(:down))
  expect hint_after(hourglass, [:down, :down, :right]) == some(:send(:left))
}

test "a hint counts on the spare tide" {
  expect hint_after(hourglass, [:left]) == some(:send(:down))
}

test "when there's no way on, a hint says how far to go back" {
  expect hint_after(hourglass, [:left, :right]) == some(:undo(1))
  expect hint_after(hourglass, [:left, :right, :down, :down, :left]) == some(:undo(4))
}

test "a hint takes back no more tides than it has to" {
  expect hint_after(hourglass, [:down, :left, :right]) == some(:undo(1))
  expect hint_after(hourglass, [:down, :left, :right, :down, :left]) == some(:undo(3))
}

test "a hint goes back to the start if the first tide lost a mark" {
  expect hint_after(funnel, [:left, :down]) == some(:undo(2))
}

test "a restored reef needs no hint" {
  expect hint_after(hourglass, [:down, :down, :left, :right]) is none
}

test "following hints restores the reef, after any moves" (moves: List<Current>) {
  var game = sent_on(hourglass, moves)
  if hint_for(game) is some(:undo(tides)) {
    for _ in 0..tides { game.undo() }
  }

  while hint_for(game) is some(:send(current)) { expect game.play(current) }
  expect game.status() == :restored
}
