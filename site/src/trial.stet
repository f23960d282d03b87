// A cable, how the procession has fared on it, and any hint that has been given for it.
import ./cable { Cable }
import ./record { Tassel }
import ./route { Crossing, Plan }
import ./solver { Aim, Mark, Way, has_room_for, leads_nearer, needs_hint }
import ./survey { Verdict, is_first_weak, is_sound }

pub type Stage = waiting | walking | finished

// How much of the way a hint gives away.
pub type Degree = how_far | place | move

table further(degree: Degree) -> Degree {
  :how_far        => :place
  :place or :move => :move
}

pub data Hint { aim: Aim, way: Way, degree: Degree }

// Whether the hint gives a move, and a change is at that move's joint but isn't yet the move.
pub fn Hint.is_half_followed_by(self, joint: Size, crossing: Crossing?) -> Bool {
  @degree == :move and joint == @way.next.joint and crossing != @way.next.crossing
}

// Only this file can change a trial, so no handler can pair a cable with another's verdict or hint.
pub type Trial {
  pub readonly cable: Cable,
  pub readonly verdict: Verdict,
  pub readonly stage: Stage,
  pub readonly hint: Hint? = none,
}
  claim (@verdict == :passes) == is_sound(@cable.bridge, @cable.plan)
  claim if @verdict is :fails_at(section) { is_first_weak(@cable.bridge, @cable.plan, section) }
  // Nobody is told to change a cable that meets the aim, or sent the long way round.
  claim if @hint is some(hint) {
    needs_hint(@cable, hint.aim) and leads_nearer(@cable, hint.aim, hint.way)
  }
  claim if @hint is some(hint) { has_room_for(@cable, hint.way.next) }
  claim if @stage == :walking { @hint is none }
  // Another cable takes a new trial, so any change calls the procession back.
  claim every method { identical(@cable, old @cable) }

pub fn Trial.new(cable: Cable) -> Trial {
  claim result.cable == cable and result.stage == :waiting and result.hint is none

  Trial { cable, verdict: cable.verdict(), stage: :waiting }
}

// Each ask goes one degree further along the same way.
pub fn Trial.ask(edit self, aim: Aim) {
  claim (@hint is not none) == (@stage != :walking and needs_hint(@cable, aim))
  claim if @hint is some(hint) {
    hint.aim == aim
      and if old @hint is some(earlier) and earlier.aim == aim {
        hint.way == earlier.way
          and Int(hint.degree) == min(Int(earlier.degree) + 1, Int(Degree.move))
      } else {
        hint.degree == :how_far
      }
  }

  claim @stage == old @stage

  if @hint is some(earlier) and earlier.aim == aim {
    @hint = Hint { ..earlier, degree: further(earlier.degree) }
  } else {
    @give_hint(aim, :how_far)
  }
}

pub fn Trial.give_hint(edit self, aim: Aim, degree: Degree) {
  claim (@hint is not none) == (@stage != :walking and needs_hint(@cable, aim))
  claim if @hint is some(hint) { hint.aim == aim and hint.degree == degree }
  claim @stage == old @stage

  if @stage == :walking { return }
  @hint = solver.find_way(@cable, aim).map(way => Hint { aim, way, degree })
}

// Each joint's mark. A crossing that must change is a place, so a first degree, which is free,
// doesn't single one out while the tassel is still to be earned.
pub fn Trial.marks(self, tassel: Tassel?) -> List<Mark?> {
  claim result.size == @cable.plan.size
  claim every joint, mark in result { mark is none or @cable.plan[joint] is not none }
  claim if @hint is some(hint)
      and (hint.degree != :how_far
        or tassel is not none
        or hint.way.staying() == @cable.crossing_count()) {
    result == hint.way.marks
      and result.count(mark => mark == some(:can_stay)) == hint.way.staying()
      and every joint, mark in result { @cable.plan[joint] is none or mark is not none }
  } else {
    every mark in result { mark is none }
  }

  // Nobody is told to change a crossing that's ticked.
  claim if @hint is some(hint) { result[hint.way.next.joint] != some(:can_stay) }

  // A hint that leaves the tassel to be earned marks no place, and sets no crossing apart.
  claim if @hint is some(hint) and hint.degree == :how_far and tassel is none {
    not result.has(some(:must_change)) and every one, mark in result {
      every other, crossing in @cable.plan {
        @cable.plan[one] is none or crossing is none or result[other] == mark
      }
    }
  }

  unmarked = List<Mark?>.filled(@cable.plan.size, none)
  hint = @hint else return unmarked
  is_at_stake = hint.degree == :how_far and tassel is none
  if is_at_stake and hint.way.marks.has(some(:must_change)) { unmarked } else { hint.way.marks }
}

pub fn Trial.drop_hint(edit self) {
  claim @hint is none and @stage == old @stage

  @hint = none
}

pub fn Trial.set_out(edit self) {
  claim @stage == :walking

  @hint = none
  @stage = :walking
}

// A procession that hasn't set out stays where it is.
pub fn Trial.finish(edit self) {
  claim @stage == if old @stage == :waiting { :waiting } else { :finished }

  if @stage == :walking { @stage = :finished }
}

pub fn Trial.has_crossed(self) -> Bool {
  claim result == (@stage == :finished and is_sound(@cable.bridge, @cable.plan))

  @stage == :finished and @verdict == :passes
}

// The section at which the procession has stopped.
pub fn Trial.stopped_at(self) -> Size? {
  claim (result is not none) == (@stage == :finished and not is_sound(@cable.bridge, @cable.plan))
  claim if result is some(section) { is_first_weak(@cable.bridge, @cable.plan, section) }

  if @stage == :finished and @verdict is :fails_at(section) { section } else { none }
}
