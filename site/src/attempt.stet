// The state of one go at one bridge.
import extra/undo
import ./cable { Cable, next_twist }
import ./levels { Level }
import ./motion
import ./route { Crossing }
import ./saved
import ./sum { sum }
import ./terrain
import ./trial { Trial }

pub helper attempt(level: Level, on.set_out) {
  live draft = saved.record.draft_for(level)
  live aim = saved.record.aim(level)
  var trial = Trial(@draft else level.start)
  var history = undo.History<Cable>.new()

  // Whether the player has just tried to make a crossing beyond the allowance.
  pub var was_refused = false

  // The part of its walk that the procession has done, from 0 to 1.
  pub var walked = 0.0

  pub live fewest = level.fewest
  pub live tassel = saved.record.tassel(level)
  pub live cable = @trial.cable
  pub live verdict = @trial.verdict
  pub live stage = @trial.stage
  pub live hint = @trial.hint
  pub live marks = @trial.marks(@tassel)
  pub live has_crossed = @trial.has_crossed()
  pub live stopped_at = @trial.stopped_at()
  pub live can_undo = @history.can_undo()
  pub live can_redo = @history.can_redo()
  pub live can_hint = @stage != :walking and not level.is_met_by(@aim, @cable)
  pub live is_untouched = @cable == level.start
  pub live written_sum = sum(@verdict, @stopped_at is not none)

  pub fn twist(joint: Size, gap: Size) { set(joint, next_twist(@cable.plan[joint], gap)) }

  pub fn set(joint: Size, crossing: Crossing?) {
    var changed = copy @cable
    if not changed.set(joint, crossing) {
      @was_refused = true
      @trial.drop_hint()
      return
    }

    is_halfway = @hint is some(hint) and hint.is_half_followed_by(joint, crossing)
    change_with_undo(changed)
    if is_halfway { renew_move() }
  }

  pub fn start_over() { change_with_undo(level.start) }

  pub fn take_back() {
    var earlier = copy @cable
    if @history.undo(edit earlier) { save_and_show(earlier) }
  }

  pub fn redo() {
    var later = copy @cable
    if @history.redo(edit later) { save_and_show(later) }
  }

  fn change_with_undo(changed: Cable) {
    if changed == @cable { return }
    @history.record(@cable)
    save_and_show(changed)
  }

  // If another tab has got there first, follow_other_tabs shows its cable instead.
  fn save_and_show(changed: Cable) {
    if saved.keep_draft(level, @cable, changed) { show_cable(changed) }
  }

  fn show_cable(changed: Cable) {
    @walked = 0.0
    show_trial(Trial(changed))
  }

  // A new cable, a hint, and the start and end of a walk all come through here. Each has a message
  // of its own, which takes the place of a refusal.
  fn show_trial(take next: Trial) {
    @trial = next
    @was_refused = false
  }

  task follow_other_tabs {
    restart on @draft

    if @draft is some(draft) and draft != @cable {
      // This tab's earlier steps would undo the other's work.
      @history.clear()
      show_cable(draft)
    }
  }

  pub fn ask_for_hint() {
    var hinted = copy @trial
    hinted.ask(@aim)
    note_and_show(hinted)
  }

  // A move can take two presses to follow, so it's worked out again between them.
  fn renew_move() {
    var hinted = copy @trial
    hinted.give_hint(@aim, :move)
    note_and_show(hinted)
  }

  // No hint is shown until the record has taken note of it.
  fn note_and_show(hinted: Trial) {
    if hinted.hint is some(hint) and saved.note_hint(level, hinted.cable, hint) {
      show_trial(hinted)
    }
  }

  // A medal from another tab can change the aim while a hint is up.
  task follow_aim {
    restart on @aim

    @trial.drop_hint()
  }

  pub fn send() {
    if @stage == :walking { return }

    // A pass is saved as the walk begins, so that leaving early doesn't lose it.
    saved.note_trial(level, @cable)
    var sent = copy @trial
    sent.set_out()
    @walked = 0.0
    show_trial(sent)
    on.set_out()
  }

  // A walk ends in the same way whether it's watched or skipped.
  pub fn end_walk() {
    var ended = copy @trial
    ended.finish()
    @walked = 1.0
    show_trial(ended)
    @written_sum.walk_ended()
  }

  task walk {
    run while @stage == :walking

    if not motion.is_reduced() {
      time = terrain.walk_time(@verdict, @cable.bridge.section_count())
      await motion.play(time, part => @walked = part)
    }

    end_walk()
  }
}
