// The game that's being played, and everything that a player can do to it.
import router
import storage
import time
import ./dive { Dive, first_unrestored, wild_reef_count }
import ./rules/game { Game }
import ./rules/grid { Current }
import ./rules/hint { Hint, hint_for }
import ./rules/larvae { Larva, larvae_of }
import ./rules/logbook { Logbook }
import ./sound

// What the page has to say about the player's last request.
pub type Notice = wasted(Current) | hint(Hint)

live saved = storage.slot("logbook", Logbook())
pub live logbook = @saved.value

pub var dive = dive_at_address()
pub var chart = @dive.chart()
pub var game = Game(@chart.puzzle)
pub var notice: Notice? = none

// The current that the player is thinking of sending.
pub var aim: Current? = none

pub live reef = @game.reef()
pub live status = @game.status()

pub live forecast: List<Larva> = match @aim {
  some(current) if @status == :playing => larvae_of(@reef, current)
  else => []
}

// The outcome waits until the last larvae have landed.
pub live is_over = @status != :playing and not run_tide.running

fn named_dive() -> Dive? { Dive.parse(try router.query("reef")) }

fn dive_at_address() -> Dive {
  if named_dive() is some(named) { return named }
  first_unrestored(@logbook) else todays_dive()
}

pub fn todays_dive() -> Dive {
  :daily(time.date(Clock.now() + 1m * Window.utc_offset_minutes()))
}

pub fn dive_in_the_wild() {
  router.push(address_of(:wild(Random.below(wild_reef_count))))
}

pub fn address_of(place: Dive) -> Href { "?reef={place.id()}" }

task follow_address {
  restart on router.query("reef")

  wanted = dive_at_address()

  // An address that names no reef means another one once this is restored, so Back would miss it.
  if named_dive() is none { router.replace(address_of(wanted)) }
  if wanted == @dive { return }
  @dive = wanted
  @chart = wanted.chart()
  @game = Game(@chart.puzzle)
  clear_asides()
}

pub fn aim_at(current: Current?) { @aim = current }

pub fn send(current: Current) {
  if @status != :playing { return }
  larvae = larvae_of(@reef, current)
  if not @game.play(current) {
    @notice = :wasted(current)
    return
  }

  clear_asides()
  run_tide()
  sound.ring_tide(larvae)
  if @status == :restored { celebrate() }
}

fn celebrate() {
  sound.ring_restored()

  // There's no end to the wild reefs, so they'd only fill the logbook.
  if @dive is not :wild(_) { write_in_logbook(@dive.id(), @game) }
}

fn write_in_logbook(id: Str, finished: Game) { @saved.change(it => it.record(id, finished)) }

action run_tide() {
  restart if running

  await sleep(1200ms)
}

pub fn ask_for_hint() {
  hint = hint_for(@game) else return
  @notice = :hint(hint)
  if hint is :send(current) { @aim = current }
}

pub fn undo() {
  @game.undo()
  clear_asides()
}

pub fn restart() {
  @game.restart()
  clear_asides()
}

// A notice or a preview is about the reef as it was, so it goes when the reef changes.
fn clear_asides() {
  @notice = none
  @aim = none
}
