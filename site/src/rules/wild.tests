import ./helpers { sent_on }

fn check_puzzle(recipe: Recipe, seed: Int) {
  puzzle = generate(recipe, seed)
  expect puzzle.par() == recipe.tides and puzzle.start.coral_count() == recipe.kinds
  expect puzzle.start.width() <= recipe.columns and puzzle.start.height() <= recipe.rows
  expect Set.of(puzzle.marks.map(mark => mark.row)).size == recipe.kinds
  expect Set.of(puzzle.marks.map(mark => mark.kind)).size == recipe.kinds
  expect puzzle.marks.all(mark => mark.progress(puzzle.start) == :open)
  expect shortest_way(puzzle.start, puzzle.marks, puzzle.par() - 1) is none

  game = sent_on(puzzle, puzzle.solution)
  expect game.moves == puzzle.solution and game.status() == :restored
}

test "a wild reef can be played to its target" {
  set_time_limit(120s)
  check_puzzle(everyday, each(0..40))
}

test "a daily reef can be played to its target" {
  set_time_limit(120s)
  check_puzzle(grand, each(20_826..20_836))
}
