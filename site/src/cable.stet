// The cable that the player is working on, and the changes that can be made to it.
import ./bridge { Bridge, share }
import ./route { Crossing, Plan, count_crossings, lane_at, times_over }
import ./survey {
  Section, Verdict, all_reach, carried_by, is_first_weak, is_sound, strength_at, unit_at,
}

// Only this file can change a cable, so these claims hold whatever the page does.
pub type Cable { pub readonly bridge: Bridge, pub readonly plan: Plan }
  claim @plan.size == @bridge.loads.size - 1
  claim count_crossings(@plan) <= @bridge.allowance
  claim every joint in @plan { fits(joint, @bridge) }

// Whether both lanes of a crossing are on the bridge.
pub fn fits(joint: Crossing?, bridge: Bridge) -> Bool {
  crossing = joint else return true
  crossing.upper < bridge.cords.size and crossing.under < bridge.cords.size
}

// Returns none if the plan isn't one that this bridge allows, as a saved one may not be.
pub fn Cable.of(bridge: Bridge, plan: Plan) -> Cable? {
  claim (result is not none)
    == (plan.size == bridge.loads.size - 1
      and plan.count(it => it is not none) <= bridge.allowance
      and every joint in plan { fits(joint, bridge) })
  claim if result is some(cable) { cable.bridge == bridge and cable.plan == plan }

  if plan.size != bridge.joint_count() or count_crossings(plan) > bridge.allowance { return none }
  if not plan.all(joint => fits(joint, bridge)) { return none }
  Cable { bridge, plan }
}

// No cord ever leaves the bridge's lanes.
pub proof fn cords_stay_on(cable: Cable, cord: Int, section: Int) {
  require 0 <= cord < cable.bridge.cords.size
  claim 0 <= lane_at(cord, cable.plan, section) < cable.bridge.cords.size

  if section > 0 { cords_stay_on(cable, cord, section - 1) }
}

// No lane is ever empty. It has the cord that was there a section earlier, or else the one that has
// just crossed into it.
pub proof fn lanes_stay_full(cable: Cable, lane: Int, section: Int) {
  require 0 <= lane < cable.bridge.cords.size and 0 <= section <= cable.plan.size
  claim any cord in 0..cable.bridge.cords.size { lane_at(cord, cable.plan, section) == lane }

  if section > 0 {
    lanes_stay_full(cable, lane, section - 1)
    if cable.plan[section - 1] is some(crossing) {
      lanes_stay_full(cable, crossing.upper, section - 1)
      lanes_stay_full(cable, crossing.under, section - 1)
    }
  }
}

pub fn Cable.crossing_count(self) -> Int {
  claim result == @plan.count(joint => joint is not none)

  count_crossings(@plan)
}

pub fn Cable.sections(self) -> List<Section> {
  claim result.size == @bridge.loads.size
  claim every at, section in result {
    section.strength == strength_at(@bridge, @plan, at)
      and section.load == @bridge.loads[at]
      and section.is_whole == all_reach(@bridge, @plan, at)
  }

  survey.sections(@bridge, @plan)
}

pub fn Cable.verdict(self) -> Verdict {
  claim (result == :passes) == is_sound(@bridge, @plan)
  claim if result is :fails_at(section) { is_first_weak(@bridge, @plan, section) }

  survey.judge(@bridge, @plan)
}

// Puts a crossing, or none, in place of whatever the joint has. Returns false if that would take
// one more crossing than the bridge allows.
pub fn Cable.set(edit self, joint: Size, crossing: Crossing?) -> Bool {
  require joint < @plan.size and fits(crossing, @bridge)
  spec wanted = (old @plan).with_item_at(joint, crossing)
  claim result == (wanted.count(it => it is not none) <= @bridge.allowance)
  claim if result { @plan == wanted } else { @plan == old @plan }
  claim identical(@bridge, old @bridge)

  is_added = crossing is not none and @plan[joint] is none
  if is_added and @crossing_count() == @bridge.allowance { return false }
  @plan[joint] = crossing
  true
}

// What a press on a gap leads to: one cord on top, then the other, and then no crossing.
pub fn next_twist(present: Crossing?, gap: Size) -> Crossing? {
  first = Crossing { upper: gap, under: gap + 1 }
  if present == first { return first.flipped() }
  if present == first.flipped() { return none }
  first
}

// The cord that lies in this lane of a section, and so arrives in it at the next joint.
pub fn Cable.cord_at(self, section: Size, lane: Size) -> Size {
  require section < @bridge.loads.size and lane < @bridge.cords.size
  claim result < @bridge.cords.size and lane_at(result, @plan, section) == lane
  claim never panics

  proof lanes_stay_full(self, lane, section)
  for cord in 0..@bridge.lane_count() {
    if route.trace(cord, @plan)[section].lane == lane { return cord }
  }

  panic("every lane has a cord")
}

// How many units a cord has left over at the far bank. It's negative if the cord falls short.
pub fn Cable.spare(self, cord: Size) -> Int {
  require cord < @bridge.cords.size

  // Each section takes one unit, and so does each crossing in which the cord is on top.
  claim result
    == @bridge.cords[cord].size - @bridge.loads.size - times_over(cord, @plan, @plan.size)

  // No cord is said to fall short on a cable that passes.
  claim if is_sound(@bridge, @plan) { result >= 0 }

  @bridge.cords[cord].size - route.trace(cord, @plan)[@plan.size].unit - 1
}

// A cord's strength in a section, which is 0 once it has run out.
pub fn Cable.strength_of(self, cord: Size, section: Size) -> Int {
  require cord < @bridge.cords.size and section < @bridge.loads.size
  claim result == (@bridge.cords[cord].get(unit_at(cord, @plan, section)) else 0)

  // Times its lane's share, it's just what the cord adds to the section's strength.
  claim result * share(lane_at(cord, @plan, section), @bridge.cords.size)
    == carried_by(@bridge, @plan, cord, section)

  @bridge.cords[cord].get(route.trace(cord, @plan)[section].unit) else 0
}
