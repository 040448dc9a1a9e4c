import ./chart { Chart, chart }

pub const charts: List<Chart> = [
  chart(
    "The Pillars",
    "Organ pipe reaches four spaces, but a nearer larva still beats it.",
    """
      o B P o o
      o . o . o
      o . . . o
      . . . . .
      S . o . o
      o o o o o
      """,
    [(:brain, 3), (:staghorn, 6), (:pipe, 2)],
    [:right, :left, :down, :right, :down],
  ),
  chart(
    "Moon Jelly",
    "A long range is only useful if no bare rock is in the way.",
    """
      . . o o o . .
      . o o o o o .
      o o o S o o o
      . . . . . . .
      . o . o . F .
      . o . o . o .
      o . . P . . o
      """,
    [(:staghorn, 1), (:fan, 3), (:pipe, 2)],
    [:left, :up, :right, :up, :left],
  ),
  chart(
    "Hermit Crab",
    "Don't forget the far claw.",
    """
      o P . . . o o
      o . . . . . o
      o . F . o . o
      . o o B o o .
      o o o o o o o
      . o o o o o .
      o . o . o . o
      """,
    [(:brain, 7), (:fan, 6), (:pipe, 4)],
    [:left, :right, :down, :right, :down, :down],
  ),
  chart(
    "The Wreck",
    "There are many ways to cover her, and few that suit every kind.",
    """
      . . . o . . .
      . . o o . o .
      . o o S . o o
      . . . o . . .
      P o o o o o o
      . o B o o o .
      . . o o o . .
      """,
    [(:brain, 4), (:staghorn, 6), (:pipe, 2)],
    [:right, :up, :right, :up, :down, :down],
  ),
  chart(
    "Old Turtle",
    "All four kinds, together for the first time.",
    """
      . . . o . . .
      o P . o . o o
      . o o o B o .
      . . o o o . .
      . o F o o o .
      . o o o o o .
      o S . o . o o
      """,
    [(:brain, 2), (:staghorn, 6), (:fan, 3), (:pipe, 1)],
    [:left, :right, :up, :right, :right],
  ),
  chart(
    "Nautilus",
    "Larvae don't follow the spiral. They drift straight across it.",
    """
      . B o o F P .
      o o . . . o o
      o . . o o . o
      S . o . o . o
      o . o . . . o
      o . o o o o o
      o o . . . . .
      """,
    [(:brain, 3), (:staghorn, 7), (:fan, 4), (:pipe, 5)],
    [:down, :left, :down, :down, :right, :up],
  ),
]
