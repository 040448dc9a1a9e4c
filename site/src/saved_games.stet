// Games under way, as the browser keeps them. Each charted and daily reef has a key of its own, so
// neither a bad entry nor another tab's save can cost it its game. The wild reefs share one. A game
// is only read as its reef opens, so no tab changes what another is showing. saving.stet decides
// which games are saved.
import json { Json }
import ./dive { Dive, ids_read_back }
import ./rules/game { Game }
import ./rules/grid { Current }
import ./rules/puzzle { Puzzle }

data SavedGame { reef: Text, moves: List<Current> }
SavedGame is Json { is_saved = true }

const wild_key = "game/wild"

fn key_of(dive: Dive) -> Text {
  if dive is :wild(_) { wild_key } else { "game/{dive.id()}" }
}

pub proof fn only_wild_reefs_share_a_key(one: Dive, other: Dive) {
  claim (key_of(one) == key_of(other)) == (one == other or (one is :wild(_) and other is :wild(_)))
}

fn record_of(dive: Dive, game: Game) -> SavedGame {
  SavedGame { reef: dive.id(), moves: if game.status() == :restored { [] } else { game.moves } }
}

fn game_in(text: Text?, dive: Dive, puzzle: Puzzle) -> Game {
  match decode(text) {
    some(saved) if saved.reef == dive.id() => Game.resume(puzzle, saved.moves)
    else => Game(puzzle)
  }
}

fn decode(text: Text?) -> SavedGame? { json.try_decode<SavedGame>(try text) }

// What's saved for a reef opens as the same game there, unless it was won, and afresh on any other.
pub proof fn games_read_back(dive: Dive, game: Game, other: Dive, others_puzzle: Puzzle) {
  spec text = json.encode(record_of(dive, game))
  claim game_in(text, dive, game.puzzle)
    == if game.status() == :restored { Game(game.puzzle) } else { game }
  claim other == dive or game_in(text, other, others_puzzle) == Game(others_puzzle)

  ids_read_back(dive)
  ids_read_back(other)
}

pub fn open(dive: Dive, puzzle: Puzzle) -> Game {
  claim result.puzzle == puzzle and (result.moves.is_empty() or result.status() != :restored)
  claim never uses Storage.set

  game_in(Storage.get(:local, key_of(dive)), dive, puzzle)
}

pub fn save(dive: Dive, game: Game) {
  // Neither the logbook nor any other key is touched.
  claim before Storage.set(_, key, _) { key == key_of(dive) and key.starts_with("game/") }

  record = record_of(dive, game)
  if record.moves.is_empty() {
    // This works even if there's no room.
    _ = Storage.set(:local, key_of(dive), none)

    // The wild reefs' key still has to say where a current was last sent.
    if dive is not :wild(_) { return }
  }

  // If there's no room, play goes on.
  _ = Storage.set(:local, key_of(dive), json.encode(record))
}

// The id of the reef whose game is under the wild reefs' key.
pub fn wild_id() -> Text? { decode(Storage.get(:local, wild_key))?.reef }
