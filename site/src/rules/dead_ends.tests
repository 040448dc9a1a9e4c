import random
import ../atlas/atlas { charts }
import ./findings { dead_ends_met }
import ./lookout { Flags, flags_for }
import ./puzzle { Puzzle }
import ./reef { Reef }
import ./session { Session }

fn position(puzzle: Puzzle, moves: [Current]) -> Position {
  Position { reef: puzzle.start.after_all(moves), tides_left: puzzle.tide_limit() - moves.size }
}

fn crossed(edit dead_ends: DeadEnds, puzzle: Puzzle, moves: [Current]) -> List<Current> {
  game = Game.resume(puzzle, moves)
  dead_ends.update(game, [])
  Current.all.filter(current => dead_ends.crosses(game, current))
}

const race = charts[2].puzzle
const arch = charts[3].puzzle

test "a dead end is crossed whatever order of currents leads there, but not with more tides left" {
  var dead_ends = DeadEnds(arch.marks, [position(arch, [:up, :down])])
  expect crossed(edit dead_ends, arch, [:down]) == [:up]
  expect crossed(edit dead_ends, arch, []) == []

  dead_ends = DeadEnds(race.marks, [Position { ..position(race, [:down]), tides_left: 2 }])
  expect crossed(edit dead_ends, race, []) == []
}

test "a position is found once all that it accepts lead to found dead ends" {
  var dead_ends = DeadEnds(race.marks, [position(race, [:left, :left, :left])])
  expect crossed(edit dead_ends, race, [:left]) == []
  dead_ends.update(Game(race), [position(race, [:left, :left, :down, :left])])
  expect crossed(edit dead_ends, race, [:left]) == [:left]
}

// Every position that can come after this one, and itself.
fn all_from(here: Position) -> List<Position> {
  [here] + Current.all.filter_map(current => here.after(current)).flat_map(all_from)
}

test "no current of a win is crossed, even if every position was saved as a dead end" {
  set_time_limit(120s)
  puzzle = charts[each(0..charts.size)].puzzle
  var dead_ends = DeadEnds(puzzle.marks, all_from(position(puzzle, [])))
  for tide, current in puzzle.solution {
    expect not crossed(edit dead_ends, puzzle, puzzle.solution[..tide]).has(current)
  }
}

// README.md's rules on dead ends as it words them, over a plain list of what's been found.
type Model { puzzle: Puzzle, found: List<(Reef, Int)> = [] }

fn Model.place(self, moves: [Current]) -> (Reef, Int) {
  (@puzzle.start.after_all(moves), @puzzle.solution.size + 1 - moves.size)
}

fn Model.accepted(self, moves: [Current]) -> List<Current> {
  (reef, tides) = @place(moves)
  Current.all.filter(current => tides > 0 and reef.after(current) != reef)
}

fn Model.stand(edit self, moves: [Current], has_flags: Bool) {
  (reef, _) = @place(moves)
  is_lost = @accepted(moves).is_empty() and not is_restored(reef, @puzzle.marks)
  has_missed = @puzzle.marks.any(mark => {
    not reef.rows[mark.row].any(cell => cell == :bare or cell == :coral(mark.kind))
  })

  if is_lost or has_missed or has_flags { @found.push(@place(moves)) }
}

fn Model.is_dead_end(self, moves: [Current]) -> Bool {
  @found.has(@place(moves))
    or (not @accepted(moves).is_empty() and @crossed(moves) == @accepted(moves))
}

fn Model.crossed(self, moves: [Current]) -> List<Current> {
  @accepted(moves).filter(current => @is_dead_end(moves + [current]))
}

type SmallReef = Int where 0 <= it < 8

test "the crosses agree with a plain telling of the rules" (index: SmallReef, seed: Int) {
  set_time_limit(120s)
  puzzle = charts[index].puzzle
  var session = Session(Game(puzzle)), dead_ends = DeadEnds(puzzle.marks, [])
  var model = Model { puzzle }, dice = random.new(seed), is_lookout_on = false
  for _ in 0..150 {
    match dice.below(40) {
      0 => session.restart()
      1 => is_lookout_on = not is_lookout_on
      2 => session.ask_for_hint()
      3..=12 => session.undo()
      else => _ = session.send(Current.all[dice.below(4)])
    }

    game = session.game
    flags = flags_for(game, is_lookout_on)
    dead_ends.update(game, dead_ends_met(session, flags))

    model.stand(game.moves, flags != Flags {})
    if session.notice is some(:hint(:undo(tides))) {
      for kept in game.moves.size - tides + 1..=game.moves.size {
        model.found.push(model.place(game.moves[..kept]))
      }
    }

    expect Current.all.filter(current => dead_ends.crosses(game, current))
      == model.crossed(game.moves)
  }
}
