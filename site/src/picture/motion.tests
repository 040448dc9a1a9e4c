import ../atlas/atlas
import ../rules/taking_out { take_out }

const first_light = atlas.charts[0].puzzle

test "a coral appears only once its larva has landed" {
  var game = Game(first_light), motion = Motion(game)
  below_brain = Spot { column: 1, row: 3 }
  expect game.play(:down)
  motion.advance(game, 0.3)
  expect motion.flights.size == 2 and not motion.sprouts.has(below_brain)
  expect motion.shown_reef() == first_light.start
  motion.advance(game, 0.1)
  expect motion.flights.is_empty() and motion.sprouts.get(below_brain)?.kind == :brain
}

test "a game that opens partway through is shown as it stands, with no larvae on their way" {
  game = Game.resume(atlas.charts[2].puzzle, [:left, :down])
  var motion = Motion(game)
  if each(true, false) {
    motion = Motion(Game(each(first_light, game.puzzle)))
    motion.open(game)
  }

  motion.advance(game, 0.1)
  expect game.moves.size == 2 and motion.flights.is_empty() and motion.shown_reef() == game.reef()
}

type Step = send(Current) | undo | restart | take_out(u8) | frame(ms: u8)

test "the picture catches up with the game, however it's interrupted" (steps: List<Step>) {
  puzzle = atlas.charts[6].puzzle
  var game = Game(puzzle), motion = Motion(game)
  for step in steps {
    match step {
      :send(current) => _ = game.play(current)
      :undo => game.undo()
      :restart => game.restart()
      :take_out(n) => if not game.moves.is_empty() { take_out(edit game, Int(n) % game.moves.size) }
      :frame(ms) => motion.advance(game, F64(ms) / 1000.0)
    }
  }

  for _ in 0..15 { motion.advance(game, 0.1) }
  reef = game.reef()
  expect motion.shown_reef() == reef and motion.sprouts.size == reef.coral_count()
  expect motion.sprouts.all(
    (spot, sprout) => reef.at(spot) == :coral(sprout.kind) and sprout.size == 1.0
  )
}
