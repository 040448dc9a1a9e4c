// The game that's being played, and everything that a player can do to it.
import storage
import ./dive { Dive }
import ./rules/dead_ends { DeadEnds }
import ./rules/findings { dead_ends_met }
import ./rules/game { Game }
import ./rules/grid { Current }
import ./rules/larvae { larvae_of }
import ./rules/logbook { Logbook }
import ./rules/lookout { flags_for }
import ./rules/session { Input, Session }
import ./saved_dead_ends
import ./saved_games
import ./saving
import ./sound

live saved = storage.slot("logbook", Logbook(), from_text: Logbook.read)
pub live logbook = @saved.value

live lookout =
  storage.slot("is_lookout_on", false, shows_notice: false, on.outside_change: note_dead_ends())

pub live is_lookout_on = @lookout.value

// opening.stet opens a reef as the page loads, so these first values never show.
pub var dive = Dive.charted(0)
pub var chart = @dive.chart()
var session = Session(Game(@chart.puzzle))
var found = DeadEnds(@chart.puzzle.marks, [])

// The picture tells by this that a game was opened, and not played on.
pub var openings = 0

pub live game = @session.game
pub live notice = @session.notice
pub live picked = @session.picked
pub live signs = @session.signs()
pub live previewed = @session.previewed()
pub live forecast = @session.forecast()
pub live reef = @game.reef()
pub live status = @game.status()
pub live flags = flags_for(@game, @is_lookout_on)
pub live crossed = Current.all.filter(current => @found.crosses(@game, current))

// The outcome waits until the last larvae have landed.
pub live is_over = @status != :playing and not run_tide.running

// Takes up the game and the dead ends that are saved for a reef.
pub fn open(place: Dive) {
  // Generating a reef takes a noticeable moment, so the one that's open isn't made again.
  if place != @dive {
    @dive = place
    @chart = place.chart()
  }

  @session = Session(saved_games.open(@dive, @chart.puzzle))
  @found = saved_dead_ends.open(@dive, @chart.puzzle)
  @openings += 1
  run_tide.stop()
  note_dead_ends()
}

// This follows each change at once, so that a position counts however briefly the game stood there.
fn note_dead_ends() {
  met = dead_ends_met(@session, @flags)
  @found.update(@game, met)
  saving.after_meeting(@dive, met)
}

pub fn aim(input: Input, current: Current?) { @session.aim(input, current) }

pub fn send(current: Current) {
  larvae = larvae_of(@reef, current)
  if not @session.send(current) { return }
  saving.after_sending(@dive, @game, @found)
  note_dead_ends()
  run_tide()
  sound.ring_tide(larvae)
  if @status == :restored { celebrate() }
}

fn celebrate() {
  sound.ring_restored()
  if @game.puzzle.earns_pearl(@game.moves) {
    @found = DeadEnds(@chart.puzzle.marks, [])
    saved_dead_ends.forget(@dive)
  }

  // There's no end to the wild reefs, so they'd only fill the logbook.
  if @dive is not :wild(_) { write_in_logbook(@dive.id(), @game) }
}

fn write_in_logbook(id: Str, finished: Game) { @saved.change(it => it.record(id, finished)) }

action run_tide() {
  restart if running

  await sleep(1200ms)
}

pub fn ask_for_hint() {
  @session.ask_for_hint()
  note_dead_ends()
}

pub fn toggle_lookout() {
  @lookout.set(not @is_lookout_on)
  note_dead_ends()
}

pub fn press_tide(tide: Int) {
  if not @session.press_tide(tide) { return }
  saving.after_removing_tides(@dive, @game)
  note_dead_ends()

  // This calls back any larvae, so an outcome has nothing to wait for.
  run_tide.stop()
  if @status == :restored { celebrate() }
}

pub fn drop_pick() { @session.drop_pick() }

pub fn undo() { take_back(it => it.undo()) }

pub fn restart() { take_back(it => it.restart()) }

fn take_back(change: fn(edit Session)) {
  // With nothing to take back, a save would only wipe out another tab's game on this reef.
  has_moves = not @game.moves.is_empty()
  change(edit @session)
  if has_moves { saving.after_removing_tides(@dive, @game) }
  note_dead_ends()
}
