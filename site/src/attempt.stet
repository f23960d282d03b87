// The state of one go at one bridge.
import ./cable { Cable, next_twist }
import ./levels { Level }
import ./motion
import ./route { Crossing }
import ./terrain

// What the page has to say about the player's last action, apart from the cable's own state.
pub type Notice = quiet | out_of_crossings

// Where the procession has got to. Any change to the cable calls it back to wait.
pub type Trial = waiting | walking | finished

pub helper attempt(level: Level) {
  pub var cable: Cable = level.start
  pub var notice = Notice.quiet
  pub var trial = Trial.waiting

  // The part of its walk that the procession has done, from 0 to 1.
  pub var walked = 0.0

  pub live fewest = level.fewest
  pub live verdict = @cable.verdict()
  pub live has_crossed = @trial == :finished and @verdict == :passes

  // The section at which the procession has stopped.
  pub live marked: Size? = if @trial == :finished and @verdict is :fails_at(section) {
    section
  } else {
    none
  }

  pub fn twist(joint: Size, gap: Size) { set(joint, next_twist(@cable.plan[joint], gap)) }

  pub fn set(joint: Size, crossing: Crossing?) {
    if @cable.set(joint, crossing) { after_change() } else { @notice = :out_of_crossings }
  }

  fn after_change() {
    @notice = :quiet
    @trial = :waiting
    @walked = 0.0
  }

  pub fn send() {
    if @trial == :walking { return }
    @notice = :quiet
    @walked = 0.0
    @trial = :walking
  }

  pub fn skip() {
    @notice = :quiet
    @walked = 1.0
    @trial = :finished
  }

  task walk {
    run while @trial == :walking

    if not motion.is_reduced() {
      time = terrain.walk_time(@verdict, @cable.bridge.section_count())
      await motion.play(time, part => @walked = part)
    }

    skip()
  }
}
