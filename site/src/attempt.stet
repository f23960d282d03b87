// The state of one go at one bridge.
import extra/undo
import ./cable { Cable, next_twist }
import ./levels { Level }
import ./motion
import ./route { Crossing }
import ./saved
import ./solver { Hint }
import ./terrain

// What the page has to say about the player's last action, apart from the cable's own state.
pub type Notice = quiet | out_of_crossings | hint(Hint)

// Where the procession has got to. Any change to the cable calls it back to wait.
pub type Trial = waiting | walking | finished

pub helper attempt(level: Level) {
  pub var cable: Cable = saved.record.cable_for(level)
  var history = undo.History<Cable>.new()
  pub var notice = Notice.quiet
  pub var trial = Trial.waiting

  // The part of its walk that the procession has done, from 0 to 1.
  pub var walked = 0.0

  // The section that the pointer or the focus is on.
  var pointed_at: Size? = none

  pub live fewest = level.fewest
  pub live verdict = @cable.verdict()
  pub live can_undo = @history.can_undo()
  pub live can_redo = @history.can_redo()
  pub live is_untouched = @cable == level.start
  pub live has_crossed = @trial == :finished and @verdict == :passes

  // The section at which the procession has stopped.
  pub live marked: Size? = if @trial == :finished and @verdict is :fails_at(section) {
    section
  } else {
    none
  }

  // The section whose sum is written out, which is the first weak one unless another is chosen.
  pub live inspected: Size =
    @pointed_at else (if @verdict is :fails_at(section) { section } else { 0 })

  pub fn inspect(section: Size?) { @pointed_at = section }

  pub fn twist(joint: Size, gap: Size) { set(joint, next_twist(@cable.plan[joint], gap)) }

  pub fn set(joint: Size, crossing: Crossing?) {
    var changed = copy @cable
    if not changed.set(joint, crossing) {
      @notice = :out_of_crossings
      return
    }

    // A hint can take two presses to follow, so it stays up between them.
    earlier = @notice
    change_to(changed)
    if earlier is :hint(step) and step.joint == joint and step.crossing != crossing {
      @notice = earlier
    }
  }

  pub fn start_over() { change_to(level.start) }

  pub fn take_back() {
    if @history.undo(edit @cable) { after_change() }
  }

  pub fn redo() {
    if @history.redo(edit @cable) { after_change() }
  }

  pub fn give_hint() {
    if solver.hint(@cable) is some(step) { @notice = :hint(step) }
  }

  fn change_to(changed: Cable) {
    if changed == @cable { return }
    @history.record(@cable)
    @cable = changed
    after_change()
  }

  fn after_change() {
    saved.keep_draft(level, @cable)
    @notice = :quiet
    @trial = :waiting
    @walked = 0.0
  }

  pub fn send() {
    if @trial == :walking { return }

    // A pass is saved as the walk begins, so that leaving early doesn't lose it.
    saved.note_trial(level, @cable)
    @notice = :quiet
    @walked = 0.0
    @trial = :walking
  }

  pub fn skip() {
    if @notice == :out_of_crossings { @notice = :quiet }
    @walked = 1.0
    @trial = :finished
  }

  task walk {
    run while @trial == :walking

    if not motion.is_reduced() {
      time = terrain.walk_time(@verdict, @cable.bridge.section_count())
      await motion.play(time, part => @walked = part)
    }

    skip()
  }
}
