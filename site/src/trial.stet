// A cable, and how the procession has fared on it.
import ./cable { Cable }
import ./survey { Verdict, is_first_weak, is_sound }

pub type Stage = waiting | walking | finished

// Only this file can change a trial, so no handler can pair a cable with another's verdict.
pub type Trial {
  pub readonly cable: Cable,
  pub readonly verdict: Verdict,
  pub readonly stage: Stage,
}
  claim (@verdict == :passes) == is_sound(@cable.bridge, @cable.plan)
  claim if @verdict is :fails_at(section) { is_first_weak(@cable.bridge, @cable.plan, section) }
  // Another cable takes a new trial, so any change calls the procession back.
  claim every method { identical(@cable, old @cable) }

pub fn Trial.new(cable: Cable) -> Trial {
  claim result.cable == cable and result.stage == :waiting

  Trial { cable, verdict: cable.verdict(), stage: :waiting }
}

pub fn Trial.set_out(edit self) {
  claim @stage == :walking

  @stage = :walking
}

// A procession that hasn't set out stays where it is.
pub fn Trial.finish(edit self) {
  claim @stage == if old @stage == :waiting { :waiting } else { :finished }

  if @stage == :walking { @stage = :finished }
}

pub fn Trial.has_crossed(self) -> Bool {
  claim result == (@stage == :finished and is_sound(@cable.bridge, @cable.plan))

  @stage == :finished and @verdict == :passes
}

// The section at which the procession has stopped.
pub fn Trial.marked(self) -> Size? {
  claim (result is not none) == (@stage == :finished and not is_sound(@cable.bridge, @cable.plan))
  claim if result is some(section) { is_first_weak(@cable.bridge, @cable.plan, section) }

  if @stage == :finished and @verdict is :fails_at(section) { section } else { none }
}
