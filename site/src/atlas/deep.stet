import ./chart { Chart, chart }

pub const charts: List<Chart> = [
  chart(
    "Seahorse",
    "It's a long way down to the tail.",
    """
      . . P o S .
      F o o . o .
      . . o o o .
      . . o B . o
      . o o o o o
      . o o o . .
      . . . o . .
      . o o o . .
      """,
    [(:brain, 8), (:staghorn, 5), (:fan, 6), (:pipe, 4)],
    [:right, :down, :down, :down, :down, :right],
  ),
  chart(
    "The Trident",
    "The shaft is narrow, and two kinds have to go down it.",
    """
      o . . o . . F
      B . o o P . o
      o . . o . . o
      o o . o . o o
      . o o o o S .
      . . . o . . .
      . . o o o . .
      . . . o . . .
      """,
    [(:brain, 5), (:staghorn, 8), (:fan, 4), (:pipe, 7)],
    [:left, :left, :down, :down, :right, :down],
  ),
  chart(
    "Manta",
    "The wings are wide, and the horns are easy to forget.",
    """
      . . . o . o . . .
      . . o o o o o . .
      . o o o o o S o .
      o o o B o F o o o
      o . . o o o . . o
      . . . . P . . . .
      . . . . o . . . .
      """,
    [(:brain, 1), (:staghorn, 4), (:fan, 2), (:pipe, 3)],
    [:up, :down, :left, :up, :right, :up],
  ),
  chart(
    "Octopus",
    "Just one order of six currents will do.",
    """
      . . B o S . .
      . o o o o F .
      . o . o . o .
      . o o o o o .
      o . P o o . o
      o o o . o o o
      . . o . o . .
      . o o . o o .
      """,
    [(:brain, 4), (:staghorn, 6), (:fan, 5), (:pipe, 8)],
    [:down, :left, :down, :down, :down, :right],
  ),
  chart(
    "The Whale",
    "Seven tides, from the spout to the flukes.",
    """
      . o . o . . . . .
      . . o . . . B . o
      . . . . . . o o o
      . F P o S . . o .
      o o o o o o . o .
      o . o o o o o o .
      . o o o o o o . .
      """,
    [(:brain, 4), (:staghorn, 7), (:fan, 6), (:pipe, 1)],
    [:down, :right, :left, :down, :right, :up, :down],
  ),
  chart(
    "The Cathedral",
    "The last reef, and the largest. Take your time.",
    """
      . . . . o . . . .
      . o . o o o . o .
      . o . o . o . o .
      o o o P o o o o o
      o . o o . o o . o
      o o o . . . o S o
      o . o . . . o . F
      o o B . . . o o o
      """,
    [(:brain, 5), (:staghorn, 1), (:fan, 4), (:pipe, 6)],
    [:up, :left, :left, :left, :up, :up, :down],
  ),
]
