// Games and puzzles that the rules' tests share.
import ./game { Game }
import ./grid { Current }
import ./puzzle { Mark, Puzzle }
import ./sketch

// Currents for a test to generate, of which a game may refuse some.
pub type Attempt = List<Current> where it.size <= 12

// Sends each current in turn, whether or not it's accepted.
pub fn sent_on(puzzle: Puzzle, currents: [Current]) -> Game {
  var game = Game(puzzle)
  for current in currents { _ = game.play(current) }
  game
}

pub fn sketched(layout: Str, marks: [Mark], solution: [Current]) -> Puzzle {
  Puzzle.of(sketch.read(layout), marks, solution) else panic("those currents don't restore it")
}

// Whichever kind is carried into the middle column first takes the bottom rock.
pub const funnel = sketched("B o S\n. o .", [Mark { kind: :brain, row: 1 }], [:right, :down])

// It takes four tides if the coral goes down first, and six if it goes across first.
pub const hourglass = sketched("o B o\n. o .\no o o", [], [:down, :down, :left, :right])
