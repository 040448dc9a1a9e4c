// The game that's being played, and everything that a player can do to it.
import storage
import ./dive { Dive }
import ./rules/dead_ends { DeadEnds }
import ./rules/findings { dead_ends_met }
import ./rules/game { Game }
import ./rules/grid { Current }
import ./rules/larvae { Larva, larvae_of }
import ./rules/lookout { flags_for }
import ./rules/session { Input, Session }
import ./saved_dead_ends
import ./saved_games
import ./saved_logbook
import ./saving
import ./sound

// An outcome waits this long for the last tide. By then its farthest larvae have landed, and their
// corals are nearly grown.
const outcome_delay = 1200ms

live lookout =
  storage.slot("is_lookout_on", false, shows_notice: false, on.outside_change: note_dead_ends())

pub live is_lookout_on = @lookout.value

// opening.stet opens a reef before the page is first drawn, so these first values never show.
pub var dive = Dive.charted(0)
pub var chart = @dive.chart()
var session = Session(Game(@chart.puzzle))
var found = DeadEnds(@chart.puzzle.marks, [])

// The picture tells by this that a game was opened, and not played on.
pub var openings = 0

pub live game = @session.game
pub live notice = @session.notice
pub live picked = @session.picked
pub live signs = @session.signs()
pub live previewed = @session.previewed()
pub live forecast = @session.forecast()
pub live reef = @game.reef()
pub live status = @game.status()
pub live flags = flags_for(@game, @is_lookout_on)
pub live crossed = Current.all.filter(current => @found.crosses(@game, current))
pub live is_every_current_crossed = @crossed == @game.accepted_currents()
pub live is_over = @status != :playing and not wait_for_larvae.running

// Takes up the game and the dead ends that are saved for a reef.
pub fn open(place: Dive) {
  // Generating a reef takes a noticeable moment, so the one that's open isn't made again.
  if place != @dive {
    @dive = place
    @chart = place.chart()
  }

  @session = Session(saved_games.open(@dive, @chart.puzzle))
  @found = saved_dead_ends.open(@dive, @chart.puzzle)
  @openings += 1
  wait_for_larvae.stop()
  note_dead_ends()
}

pub fn aim(input: Input, current: Current?) { @session.aim(input, current) }

pub fn send(current: Current) {
  larvae = larvae_of(@reef, current)
  if @session.send(current) { follow(:tide_sent(larvae)) }
}

pub fn press_tide(tide: Int) {
  if @session.press_tide(tide) { follow(:tides_removed) }
}

pub fn drop_pick() { @session.drop_pick() }

pub fn undo() { take_back(it => it.undo()) }

pub fn restart() { take_back(it => it.restart()) }

fn take_back(step: fn(edit Session)) {
  // With nothing to take back, a save would only wipe out another tab's game on this reef.
  has_moves = not @game.moves.is_empty()
  step(edit @session)
  if has_moves { follow(:tides_removed) }
}

pub fn ask_for_hint() {
  @session.ask_for_hint()
  note_dead_ends()
}

pub fn toggle_lookout() {
  @lookout.set(not @is_lookout_on)
  note_dead_ends()
}

type Change = tide_sent(List<Larva>) | tides_removed

// All that follows a change to the game.
fn follow(change: Change) {
  match change {
    :tide_sent(_) => saving.after_sending(@dive, @game, @found)
    :tides_removed => saving.after_removing_tides(@dive, @game)
  }

  note_dead_ends()

  // The chimes are timed from now, as the picture is, so they come after any slow search.
  if change is :tide_sent(larvae) {
    wait_for_larvae()
    sound.ring_tide(larvae)
  } else {
    // The picture calls back any larvae, so an outcome has nothing to wait for.
    wait_for_larvae.stop()
  }

  if @status == :restored {
    sound.ring_restored()
    if @game.puzzle.earns_pearl(@game.moves) { forget_dead_ends() }
    saved_logbook.record(@dive, @game)
  }
}

// An outcome is held back for as long as this runs.
action wait_for_larvae() {
  restart if running

  await sleep(outcome_delay)
}

// This follows each change at once, so that a position counts however briefly the game stood there.
fn note_dead_ends() {
  met = dead_ends_met(@session, @flags)
  @found.update(@game, met)
  saving.after_meeting(@dive, met)
}

fn forget_dead_ends() {
  @found = DeadEnds(@chart.puzzle.marks, [])
  saved_dead_ends.forget(@dive)
}
