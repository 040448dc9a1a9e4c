// Games under way, as the browser keeps them. Each charted and daily reef has a key of its own, so
// neither a bad entry nor another tab's save can cost it its game. The wild reefs share one. A game
// is only read as its reef opens, so no tab changes what another is showing.
import json { Json }
import ./dive { Dive }
import ./rules/game { Game }
import ./rules/grid { Current }
import ./rules/puzzle { Puzzle }

data SavedGame { reef: Text, moves: List<Current> }
SavedGame is Json { is_saved = true }

fn key_of(dive: Dive) -> Text { if dive is :wild(_) { "game/wild" } else { "game/{dive.id()}" } }

fn record_of(dive: Dive, game: Game) -> SavedGame {
  SavedGame { reef: dive.id(), moves: if game.status() == :restored { [] } else { game.moves } }
}

fn game_in(text: Text?, dive: Dive, puzzle: Puzzle) -> Game {
  match decode(text) {
    some(saved) if saved.reef == dive.id() => Game.resume(puzzle, saved.moves)
    else => Game(puzzle)
  }
}

fn decode(text: Text?) -> SavedGame? { json.try_decode<SavedGame>(try text) }

pub fn open(dive: Dive, puzzle: Puzzle) -> Game {
  game_in(Storage.get(:local, key_of(dive)), dive, puzzle)
}

pub fn save(dive: Dive, game: Game) {
  record = record_of(dive, game)
  if record.moves.is_empty() {
    // This works even if there's no room.
    _ = Storage.set(:local, key_of(dive), none)

    // The wild reefs' key still has to say where a current was last sent.
    if dive is not :wild(_) { return }
  }

  // If there's no room, play goes on.
  _ = Storage.set(:local, key_of(dive), json.encode(record))
}

// Undo and Restart send no current, so they don't take the wild reefs' key from another of them.
pub fn save_taken_back(dive: Dive, game: Game) {
  held = decode(Storage.get(:local, key_of(dive)))
  if dive is :wild(_) and held is some(saved) and saved.reef != dive.id() { return }
  save(dive, game)
}
