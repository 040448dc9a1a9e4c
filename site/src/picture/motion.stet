// The picture's own state, which trails the game so that each change can be seen happening. It only
// follows, so a player never has to wait for it, and it catches up whatever they do meanwhile.
import ../rules/game { Game }
import ../rules/grid { Current, Spot }
import ../rules/larvae { Larva, larvae_of }
import ../rules/reef { Cell, Kind, Reef }
import ./layout { Point }

// Times here are in seconds.
const growing_time = 0.55
const shrinking_time = 0.2

// All larvae drift at one speed, so the one with the shortest trip is seen to land first.
pub fn travel_time(distance: Int) -> F64 { 0.2 + 0.14 * F64(distance) }

pub data Flight { larva: Larva, age: F64 = 0.0 }

pub fn Flight.progress(self) -> F64 { @age / travel_time(@larva.distance) }

// A coral as it's shown, whose size goes from 0 to 1.
pub data Sprout { kind: Kind, size: F64 }

pub type Motion {
  moves: List<Current>,
  reef: Reef,
  pub readonly flights: List<Flight> = [],
  pub readonly sprouts: Map<Spot, Sprout> = Map(),

  // How fast the water is running, and how far it has run in all.
  pub readonly flow: Point = Point {},
  pub readonly drift: Point = Point {},

  // This eases from 0 to 1 as the reef is covered.
  pub readonly health: F64 = 0.0,
  pub readonly seconds_restored: F64 = 0.0,
}

// A game may open partway through, and the tides that it has already spent aren't shown again.
pub fn Motion.new(game: Game) -> Motion { Motion { moves: game.moves, reef: game.reef() } }

// Only the sea's color carries over to a game that's just been opened.
pub fn Motion.open(edit self, game: Game) { self = Motion { ..Motion(game), health: @health } }

// This takes any change to the game for play, so `open` has to hear of an opening first.
pub fn Motion.advance(edit self, game: Game, seconds: F64) {
  if game.moves != @moves { @follow(game) }
  for edit flight in @flights { flight.age += seconds }
  @flights.retain(flight => flight.progress() < 1.0)
  for spot in @reef.rocks() { @tend(spot, seconds) }

  @flow = Point {}.plus(@flow, (-2.2 * seconds).exp())
  @drift = @drift.plus(@flow, seconds)
  covered = F64(@reef.coral_count()) / F64(max(1, @reef.rocks().size))
  @health = approach(@health, covered, 1.5 * seconds)
  is_restored = @flights.is_empty() and @reef.is_covered() and game.status() == :restored
  @seconds_restored = if is_restored { @seconds_restored + seconds } else { 0.0 }
}

// This rises from 0 to 1 once the reef is restored.
pub fn Motion.joy(self) -> F64 { min(1.0, @seconds_restored / 2.5) }

fn approach(value: F64, target: F64, rate: F64) -> F64 { target + (value - target) * (-rate).exp() }

// A new move sends its larvae off, and any other change calls back those that are on their way.
fn Motion.follow(edit self, game: Game) {
  seen = @moves.size
  if game.moves.size > seen and game.moves[..seen] == @moves[..] {
    for current in game.moves[seen..] { @launch(current) }
  } else {
    @flights.clear()
    @reef = game.reef()
  }

  @moves = game.moves
}

fn Motion.launch(edit self, current: Current) {
  for larva in larvae_of(@reef, current) { @flights.push(Flight { larva }) }
  @reef = @reef.after(current)
  @flow = heading(current)
}

pub fn heading(current: Current) -> Point {
  step = Spot { column: 0, row: 0 }.downstream(current, 1)
  Point { x: F64(step.column), y: F64(step.row) }
}

// Grows the coral that belongs on this rock once its larva has landed, and shrinks any other.
fn Motion.tend(edit self, spot: Spot, seconds: F64) {
  is_awaited = @flights.any(flight => flight.larva.to == spot and flight.larva.fate == :settles)
  wanted: Cell = if is_awaited { :bare } else { @reef.at(spot) }
  if @sprouts.get(spot) is some(sprout) and wanted != :coral(sprout.kind) {
    size = sprout.size - seconds / shrinking_time
    if size > 0.0 {
      @sprouts[spot] = Sprout { kind: sprout.kind, size }
      return
    }

    _ = @sprouts.swap_remove(spot)
  }

  :coral(kind) = wanted else return
  edit growing = @sprouts.get_or_insert(spot, Sprout { kind, size: 0.0 })
  growing.size = min(1.0, growing.size + seconds / growing_time)
}

// The reef as it looks just now, without the corals whose larvae are still on their way.
pub fn Motion.shown_reef(self) -> Reef {
  var shown = @reef
  for flight in @flights {
    to = flight.larva.to
    if flight.larva.fate == :settles { shown.rows[to.row][to.column] = :bare }
  }

  shown
}
