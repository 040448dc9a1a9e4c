// The dead ends that a player has found on one reef, and the currents that lead to them.
import ./game { Game }
import ./grid { Current }
import ./lookout { Flags }
import ./position { Position, position_after, position_of }
import ./puzzle { Mark, is_restored }
import ./reach { Goal, out_of_reach }
import ./session { Session }

pub type DeadEnds {
  pub readonly marks: List<Mark>,

  // What was met in play or read from the browser, which may hand back anything. None of it is
  // believed until it has been searched, and that waits until a cross depends on it.
  pub readonly noted: Set<Position>,

  // The dead ends that have been confirmed, so that none is searched twice.
  confirmed: Set<Position> = Set(),
}
  claim every position in @confirmed { is_found(position, @noted, @marks) }

// A position is found if it's noted and really is hopeless, or if it accepts at least one current,
// and all that it accepts lead to found dead ends.
spec fn is_found(position: Position, noted: Set<Position>, marks: [Mark]) -> Bool {
  decreases position.tides_left

  is_met = noted.has(position)
    and Goal.restoration(marks).is_out_of_reach(position.reef, position.tides_left)
  has_a_way_on = any current: Current { position.after(current) is not none }
  all_ways_end = every current: Current {
    if position.after(current) is some(next) { is_found(next, noted, marks) }
  }

  is_met or (has_a_way_on and all_ways_end)
}

pub fn DeadEnds.new(marks: [Mark], saved: [Position]) -> DeadEnds {
  claim result.marks == marks
  claim every position: Position { result.noted.has(position) == saved.has(position) }

  DeadEnds { marks, noted: Set.of(saved) }
}

// Notes what the player has just met, and brings the crosses up to date for where the game stands.
pub fn DeadEnds.update(edit self, game: Game, met: [Position]) {
  claim @marks == old @marks
  claim every position: Position {
    @noted.has(position) == ((old @noted).has(position) or met.has(position))
  }

  @noted.extend(met)
  here = position_of(game)
  for current in Current.all {
    if here.after(current) is some(next) { _ = confirm(next, @noted, @marks, edit @confirmed) }
  }
}

fn confirm(
  position: Position,
  noted: Set<Position>,
  marks: [Mark],
  edit confirmed: Set<Position>,
) -> Bool {
  if confirmed.has(position) { return true }
  is_met = noted.has(position)
    and not out_of_reach([:restoration(copy marks)], position.reef, position.tides_left).is_empty()
  if not is_met {
    var has_a_way_on = false
    for current in Current.all {
      next = position.after(current) else continue
      if not confirm(next, noted, marks, edit confirmed) { return false }
      has_a_way_on = true
    }

    if not has_a_way_on { return false }
  }

  confirmed.add(position)
  true
}

pub fn DeadEnds.crosses(self, game: Game, current: Current) -> Bool {
  require game.puzzle.marks == @marks

  // A crossed current can never lead to a win in time, whatever was saved.
  claim if result {
    every rest: List<Current> {
      if rest.size < game.tides_left() {
        not is_restored(game.reef().after(current).after_all(rest), game.puzzle.marks)
      }
    }
  }

  claim if result { game.accepts(current) }

  position_of(game).after(current) is some(next) and @confirmed.has(next)
}

// The dead ends that the player meets as things stand.
pub fn dead_ends_met(session: Session, flags: Flags) -> List<Position> {
  game = session.game
  if session.notice is some(:hint(:undo(tides))) {
    return List.filled_by(tides, undone => position_after(game, game.moves.size - undone))
  }

  is_lost = game.status() is not (:playing | :restored)
  has_missed = game.puzzle.marks.any(mark => mark.progress(game.reef()) == :missed)
  if is_lost or has_missed or not flags.is_empty() { [position_of(game)] } else { [] }
}
