import ../atlas/atlas { charts }
import ./helpers { sent_on }
import ./puzzle { Puzzle }
import ./reef { Reef }

fn charted(number: Int) -> Puzzle { charts[number - 1].puzzle }

test "a rock and a mark that can't be reached in time are flagged, but only with the lookout on" {
  game = sent_on(charted(4), [:up, :down, :down])
  expect flags_for(game, true)
    == Flags { rocks: [Spot { column: 0, row: 3 }], marks: [Mark { kind: :brain, row: 3 }] }
  expect flags_for(game, false).is_empty()
}

test "each goal is judged alone, so a hopeless game may have nothing flagged" {
  expect flags_for(sent_on(charted(24), [:left]), true).is_empty()
  expect flags_for(sent_on(charted(24), [:right]), true).marks.map(mark => mark.kind)
    == [:staghorn, :fan]
}

test "a mark that's missed isn't flagged, and nor is anything once the game is over" {
  expect flags_for(sent_on(charted(3), [:left, :left, :left]), true).marks == []
  expect flags_for(sent_on(charted(4), [:up, :down, :down, :left, :up]), true).is_empty()
}

// The reef after each sequence of exactly this many currents, refused ones included.
fn endings(reef: Reef, tides: Int) -> List<Reef> {
  if tides == 0 { return [reef] }
  Current.all.flat_map(current => endings(reef.after(current), tides - 1))
}

fn plain_flags(game: Game) -> Flags {
  if game.status() != :playing { return Flags {} }
  reef = game.reef()
  ends = endings(reef, game.puzzle.solution.size + 1 - game.moves.size)
  Flags {
    rocks: reef.rocks().filter(rock => ends.all(end => end.at(rock) == :bare)),
    marks: game.puzzle.marks.filter(mark => {
      reef.rows[mark.row].has(:bare)
        and ends.all(end => not end.rows[mark.row].has(:coral(mark.kind)))
    }),
  }
}

type ReefNumber = Int where 1 <= it <= 24

test "the flags agree with a plain search, all through a game" (
  number: ReefNumber,
  currents: [Current; 8],
) {
  set_time_limit(120s)
  for sent in 2..=currents.size {
    game = sent_on(charted(number), currents[..sent])
    expect flags_for(game, true) == plain_flags(game)
  }
}

test "nothing is flagged on the way to a win, even on the spare tide" {
  number = each(1..=24)
  way: List<Current> = if number == 3 {
    [:left, :down, :down, :left]
  } else {
    charted(number).solution
  }

  for sent in 0..=way.size {
    expect flags_for(sent_on(charted(number), way[..sent]), true).is_empty()
  }
}
