// The game that's being played, and everything that a player can do to it.
import ./atlas/atlas
import ./rules/game { Game }
import ./rules/grid { Current }

// What the page has to say about the player's last request.
pub type Notice = wasted(Current)

pub var chart = atlas.charts[0]
pub var game = Game(@chart.puzzle)
pub var notice: Notice? = none

pub live reef = @game.reef()
pub live status = @game.status()

// The outcome waits until the last larvae have landed.
pub live is_over = @status != :playing and not run_tide.running

pub fn send(current: Current) {
  if @status != :playing { return }
  if not @game.play(current) {
    @notice = :wasted(current)
    return
  }

  @notice = none
  run_tide()
}

action run_tide() {
  restart if running

  await sleep(1200ms)
}

pub fn undo() {
  @game.undo()
  @notice = none
}

pub fn restart() {
  @game.restart()
  @notice = none
}
