// The game that's being played, and everything that a player can do to it.
import ./atlas/atlas
import ./rules/game { Game }
import ./rules/grid { Current }
import ./rules/larvae { Larva, larvae_of }

// What the page has to say about the player's last request.
pub type Notice = wasted(Current)

pub var chart = atlas.charts[0]
pub var game = Game(@chart.puzzle)
pub var notice: Notice? = none

// The current that the player is thinking of sending.
pub var aim: Current? = none

pub live reef = @game.reef()
pub live status = @game.status()

pub live forecast: List<Larva> = match @aim {
  some(current) if @status == :playing => larvae_of(@reef, current)
  else => []
}

// The outcome waits until the last larvae have landed.
pub live is_over = @status != :playing and not run_tide.running

pub fn aim_at(current: Current?) { @aim = current }

pub fn send(current: Current) {
  if @status != :playing { return }
  if not @game.play(current) {
    @notice = :wasted(current)
    return
  }

  clear_asides()
  run_tide()
}

action run_tide() {
  restart if running

  await sleep(1200ms)
}

pub fn undo() {
  @game.undo()
  clear_asides()
}

pub fn restart() {
  @game.restart()
  clear_asides()
}

// A notice or a preview is about the reef as it was, so it goes when the reef changes.
fn clear_asides() {
  @notice = none
  @aim = none
}
