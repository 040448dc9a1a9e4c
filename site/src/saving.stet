// Decides whether a reef may save its game and its dead ends. A charted or daily reef always may.
// The wild reefs share one place, which belongs to the one where a current was last sent.
import ./dive { Dive }
import ./rules/dead_ends { DeadEnds }
import ./rules/game { Game }
import ./rules/position { Position }
import ./saved_dead_ends
import ./saved_games

// Sending a current always saves the game, so on a wild reef it takes the place.
pub fn after_sending(dive: Dive, game: Game, shown: DeadEnds) {
  holder = saved_games.wild_id()
  saved_games.save(dive, game)

  // With no room to save, the place may not have changed hands.
  if dive is :wild(_) and saved_games.wild_id() != holder { take_over(dive, shown) }
}

// Undo, Restart and taking out a tide send no current, so they don't take the place.
pub fn after_removing_tides(dive: Dive, game: Game) {
  if may_save(dive) { saved_games.save(dive, game) }
}

pub fn after_meeting(dive: Dive, dead_ends: [Position]) {
  if may_save(dive) { saved_dead_ends.add(dive, dead_ends) }
}

fn may_save(dive: Dive) -> Bool {
  if dive is not :wild(_) { return true }
  holder = saved_games.wild_id() else return true
  holder == dive.id()
}

// The other wild reefs' dead ends go. This one may still be showing some that it lost that way.
fn take_over(dive: Dive, shown: DeadEnds) {
  claim before Storage.set(_, key, value) {
    key.starts_with(if value is none { "dead-end/wild-" } else { "dead-end/" })
  }

  saved_dead_ends.forget_other_wild_reefs(dive)
  after_meeting(dive, shown.noted.keys())
}
