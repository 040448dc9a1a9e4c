import ./sketch

test "a larva settles, is outraced or is lost" {
  larvae = larvae_of(sketch.read("B F S . o"), :right)
  expect larvae.map(larva => (larva.fate, larva.to.column))
    == [(:lost, 1), (:outraced, 4), (:settles, 4)]
}

test "the larvae that settle are just what the tide adds" (reef: Reef, current: Current) {
  var painted = reef
  for larva in larvae_of(reef, current) {
    if larva.fate != :settles { continue }
    expect painted.at(larva.to) == :bare
    painted.rows[larva.to.row][larva.to.column] = :coral(larva.kind)
  }

  expect painted == reef.after(current)
}
