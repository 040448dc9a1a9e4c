// Games under way, as the browser keeps them. Each reef's has a key of its own, so neither a bad
// entry nor another tab's save can cost a different reef its game. One is only read as its reef
// opens, so no tab changes what another is showing.
import json { Json }
import ./dive { Dive }
import ./rules/game { Game }
import ./rules/grid { Current }
import ./rules/puzzle { Puzzle }

data SavedGame { reef: Text, moves: List<Current> }
SavedGame is Json { is_saved = true }

fn key_of(dive: Dive) -> Text { "game/{dive.id()}" }

fn text_of(dive: Dive, game: Game) -> Text? {
  if game.status() == :restored or game.moves.is_empty() { return none }
  json.encode(SavedGame { reef: dive.id(), moves: game.moves })
}

fn game_in(text: Text?, dive: Dive, puzzle: Puzzle) -> Game {
  match decode(text) {
    some(saved) if saved.reef == dive.id() => Game.resume(puzzle, saved.moves)
    else => Game(puzzle)
  }
}

fn decode(text: Text?) -> SavedGame? { json.try_decode<SavedGame>(try text) }

pub fn open(dive: Dive, puzzle: Puzzle) -> Game {
  game_in(Storage.get(:local, key_of(dive)), dive, puzzle)
}

pub fn save(dive: Dive, game: Game) {
  if dive is :wild(_) { return }

  // If there's no room, play goes on.
  _ = Storage.set(:local, key_of(dive), text_of(dive, game))
}
