// Taking a tide out of a game, and the signs that say beforehand which tides would go.
import ./game { Game }
import ./grid { Current }
import ./laws { one_tide_for_each_move }
import ./reef { Reef }

// Those of the currents that would settle a rock, if they were all sent in turn.
spec fn settling(reef: Reef, currents: [Current]) -> [Current] {
  first = currents.first() else return []
  rest = settling(reef.after(first), currents[1..])
  if reef.after(first) == reef { rest } else { [first] + rest }
}

// The tides before this index stay, and the later ones move up in order unless they'd be refused.
pub spec fn moves_without(game: Game, tide: Int) -> [Current] {
  game.moves[..tide]
    + settling(game.puzzle.start.after_all(game.moves[..tide]), game.moves[tide + 1..])
}

// What the row says would become of a spent tide, if the picked one were pressed again.
pub type Sign = stays | picked | goes_too

// The moves whose signs say that they stay.
pub spec fn staying(moves: [Current], signs: [Sign]) -> [Current] {
  last = signs.last() else return []
  earlier = staying(moves, signs[..signs.size - 1])
  if last == :stays and moves.get(signs.size - 1) is some(move) {
    earlier + [move]
  } else {
    earlier
  }
}

// A sign for each move, while the one at this index is picked.
pub fn signs_for(game: Game, picked: Int) -> List<Sign> {
  require 0 <= picked < game.moves.size
  claim result.size == game.moves.size
    and staying(game.moves, result) == moves_without(game, picked)
  claim every tide, sign in result { (sign == :picked) == (tide == picked) }

  var signs = List<Sign>(), reef = game.puzzle.start
  for tide, current in game.moves {
    invariant signs.size == tide
    invariant if tide <= picked {
      staying(game.moves, signs) == game.moves[..tide]
        and reef == game.puzzle.start.after_all(game.moves[..tide])
    } else {
      staying(game.moves, signs) + settling(reef, game.moves[tide..]) == moves_without(game, picked)
    }

    proof one_tide_for_each_move(game.puzzle.start, game.moves[..tide], current)
    next = if tide == picked { reef } else { reef.after(current) }
    signs.push(if tide == picked { :picked } else if next == reef { :goes_too } else { :stays })
    reef = next
  }

  signs
}

// Makes the game what it would have been if the move at this index had never been sent. The later
// currents are sent again, so one that would now settle nothing is refused, and costs no tide.
pub fn take_out(edit game: Game, tide: Int) {
  require 0 <= tide < game.moves.size
  claim game.moves == moves_without(old game, tide) and game.puzzle == old game.puzzle

  // Whichever currents are refused, the reef is what all the others make of the starting reef.
  claim game.reef()
    == game.puzzle.start.after_all((old game.moves)[..tide]).after_all((old game.moves)[tide + 1..])

  // It never costs a tide, so any win that's left is a pearl.
  claim game.tides_left() > old game.tides_left() and game.puzzle.earns_pearl(game.moves)

  later = copy game.moves[tide + 1..]
  game.rewind(tide)
  spec kept = game.moves
  spec reef = game.reef()
  for sent, current in later {
    invariant game.puzzle == old game.puzzle and game.moves.size <= tide + sent
    invariant game.moves + settling(game.reef(), later[sent..]) == kept + settling(reef, later)
    invariant game.reef().after_all(later[sent..]) == reef.after_all(later)

    proof only_wasted_currents_are_refused(game, current)
    _ = game.play(current)
  }
}

proof fn only_wasted_currents_are_refused(game: Game, current: Current) {
  require game.tides_left() > 0
  claim game.accepts(current) == (game.reef().after(current) != game.reef())
}
