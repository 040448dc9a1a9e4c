import ../rules/solver { shortest_way }

expect charts.size == zone_names.size * zone_size

test "no charted reef can be restored in fewer tides than its par" {
  puzzle = charts[each(0..charts.size)].puzzle
  expect shortest_way(puzzle.start, puzzle.marks, puzzle.par() - 1) is none
}

test "each kind has one mark, at a depth of its own that it hasn't yet reached" {
  puzzle = charts[each(0..charts.size)].puzzle
  expect puzzle.marks.size == puzzle.start.coral_count()
  expect Set.of(puzzle.marks.map(mark => mark.kind)).size == puzzle.marks.size
  expect Set.of(puzzle.marks.map(mark => mark.row)).size == puzzle.marks.size
  expect puzzle.marks.all(mark => mark.progress(puzzle.start) == :open)
}

// There's a number key for each tide.
expect charts.all(chart => chart.puzzle.tide_limit() <= 9)

test "every sketch is a rectangle" {
  reef = charts[each(0..charts.size)].puzzle.start
  expect reef.rows.all(cells => cells.size == reef.width())
}
