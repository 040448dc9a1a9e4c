import ./chart { Chart, chart }

pub const charts: List<Chart> = [
  chart(
    "Sweetheart",
    "Three kinds, and only a little room for each.",
    """
      . o . o .
      o o o o o
      o F o B o
      . o o o .
      . . S . .
      """,
    [(:brain, 1), (:staghorn, 3), (:fan, 2)],
    [:up, :up, :left, :right],
  ),
  chart(
    "The Terraces",
    "Look for the rock that's hardest to reach, and plan backward from it.",
    """
      o o . . . .
      o o o . . .
      o . o o . .
      o o . o o .
      o F S o o B
      """,
    [(:brain, 3), (:staghorn, 2), (:fan, 1)],
    [:left, :up, :left, :up, :up],
  ),
  chart(
    "Minnow",
    "It's a long way from the nose to the tips of the tail.",
    """
      . . o F . . o
      . o S o o . o
      o . o o o B o
      . o o o o . o
      . . o o . . o
      """,
    [(:brain, 5), (:staghorn, 3), (:fan, 4)],
    [:down, :right, :down, :left, :down],
  ),
  chart(
    "Lost Anchor",
    "It has lain here long enough to be part of the reef.",
    """
      . . . o . . .
      . . o o B . .
      . . . o . . .
      o . . o . . F
      o o . o . o o
      . o o o S o .
      """,
    [(:brain, 1), (:staghorn, 5), (:fan, 6)],
    [:left, :up, :down, :left, :down],
  ),
  chart(
    "The Crown",
    "The points are narrow, and easy to leave too late.",
    """
      o . . F . . o
      o . S o o . o
      o o o o o B o
      . o . o . o .
      . o o o o o .
      """,
    [(:brain, 5), (:staghorn, 3), (:fan, 4)],
    [:down, :down, :left, :right, :down],
  ),
  chart(
    "Sea Star",
    "Five arms, and a long climb to the top one.",
    """
      . . . o . . .
      . . o o o . .
      o o o o o o o
      . o F o o o .
      . o o . o o .
      o S . . . B o
      """,
    [(:brain, 2), (:staghorn, 3), (:fan, 1)],
    [:up, :up, :up, :right, :left, :up],
  ),
]
