import ./chart { Chart, chart }

pub const charts: List<Chart> = [
  chart(
    "First Light",
    "Pick a current, and every coral seeds the next bare rock that way. Cover them all.",
    """
      . . . o S o
      . . . o o o
      o B o . . .
      o o o . . .
      """,
    [(:brain, 4), (:staghorn, 2)],
    [:down, :left, :right],
  ),
  chart(
    "Stepping Stones",
    "Staghorn larvae drift up to two spaces, so they can hop a gap.",
    """
      o . o . o
      . . . . .
      S . o . o
      """,
    [(:staghorn, 1)],
    [:up, :right, :right],
  ),
  chart(
    "The Race",
    "When two larvae head for one rock, the shorter trip wins. Get each kind to its marked depth.",
    """
      . o B .
      o o o S
      . o o .
      """,
    [(:brain, 2), (:staghorn, 3)],
    [:left, :down, :left],
  ),
  chart(
    "Little Arch",
    "A settled rock never changes color, so think about who gets there first.",
    """
      . o o .
      o B o S
      o . . o
      o . . o
      """,
    [(:brain, 4), (:staghorn, 1)],
    [:left, :up, :down, :down],
  ),
  chart(
    "Long Shot",
    "A sea fan reaches three spaces, over open water and other corals alike.",
    """
      o o . . o o
      o o . . o o
      B o . . . .
      . o . . F .
      """,
    [(:brain, 1), (:fan, 3)],
    [:left, :up, :right, :up],
  ),
  chart(
    "The Atoll",
    "New corals join in on the next tide. The more you have, the more each current does.",
    """
      . o o o .
      o . . . o
      S . o . F
      o . . . o
      . o o o .
      """,
    [(:staghorn, 2), (:fan, 1)],
    [:left, :up, :down, :left, :right],
  ),
]
