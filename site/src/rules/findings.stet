// The ways that a player meets a dead end: a lost game, a missed mark, a flag, or a hint to undo.
import ./game { Game }
import ./grid { Current, Spot }
import ./laws { only_bare_rock_ever_changes }
import ./lookout { Flags }
import ./position { Position, position_after, position_of }
import ./puzzle { Mark }
import ./reach { Goal, eluding_goals_are_out_of_reach }
import ./reef { Reef }
import ./session { Session }
import ./solver { is_hopeless }

// The dead ends that the player meets as things stand.
pub fn dead_ends_met(session: Session, flags: Flags) -> List<Position> {
  spec here = session.game
  spec is_seen = here.status() is (:misplaced | :out_of_tides | :stuck)
    or (any mark in here.puzzle.marks { mark.progress(here.reef()) == :missed })
    or flags.rocks.size + flags.marks.size > 0
  claim if session.notice is some(:hint(:undo(tides))) {
    result.size == tides and every undone in 0..tides {
      result[undone] == position_after(here, here.moves.size - undone)
    }
  } else {
    result == if is_seen { [position_of(here)] } else { [] }
  }

  // They really are dead ends, so the search that each has to pass never turns one away.
  claim if flags.is_empty() or flags.are_true_of(here) {
    every position in result {
      is_hopeless(position.reef, here.puzzle.marks, position.tides_left)
    }
  }

  game = session.game
  if session.notice is some(:hint(:undo(tides))) {
    return List.filled_by(tides, undone => position_after(game, game.moves.size - undone))
  }

  is_lost = game.status() is not (:playing | :restored)
  has_missed = game.puzzle.marks.any(mark => mark.progress(game.reef()) == :missed)
  prove if is_lost or has_missed {
    is_hopeless(game.reef(), game.puzzle.marks, game.tides_left())
  } by {
    if game.puzzle.marks.first_where(mark => mark.progress(game.reef()) == :missed) is some(mark) {
      missed_marks_are_hopeless(game.reef(), game.puzzle.marks, mark, game.tides_left())
    } else {
      lost_games_are_hopeless(game)
    }
  }

  prove if flags.are_true_of(game) and not flags.is_empty() {
    is_hopeless(game.reef(), game.puzzle.marks, game.tides_left())
  }

  if is_lost or has_missed or not flags.is_empty() { [position_of(game)] } else { [] }
}

proof fn lost_games_are_hopeless(game: Game) {
  require game.status() is not (:playing | :restored)
  claim is_hopeless(game.reef(), game.puzzle.marks, game.tides_left())

  prove every current: Current { position_of(game).after(current) is none }

  eluding_goals_are_out_of_reach(
    Goal.restoration(game.puzzle.marks),
    game.reef(),
    game.tides_left(),
  )
}

proof fn missed_marks_are_hopeless(reef: Reef, marks: [Mark], mark: Mark, tides: Int) {
  require marks.has(mark) and mark.progress(reef) == :missed
  claim is_hopeless(reef, marks, tides)

  prove every currents: List<Current> { mark.progress(reef.after_all(currents)) != :reached } by {
    prove every column: Int {
      reef.after_all(currents).at(Spot { column, row: mark.row }) != :coral(mark.kind)
    } by {
      only_bare_rock_ever_changes(reef, currents, Spot { column, row: mark.row })
    }
  }
}
