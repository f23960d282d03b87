// The state of one go at one bridge.
import ./cable { Cable, next_twist }
import ./levels { Level }
import ./route { Crossing }

// What the page has to say about the player's last action, apart from the cable's own state.
pub type Notice = quiet | out_of_crossings

pub helper attempt(level: Level) {
  pub var cable: Cable = level.start
  pub var notice = Notice.quiet

  pub fn twist(joint: Size, gap: Size) { set(joint, next_twist(@cable.plan[joint], gap)) }

  pub fn set(joint: Size, crossing: Crossing?) {
    @notice = if @cable.set(joint, crossing) { :quiet } else { :out_of_crossings }
  }
}
