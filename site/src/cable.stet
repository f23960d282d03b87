// The cable that the player is working on, and the changes that can be made to it.
import ./bridge { Bridge }
import ./route { Crossing, Plan, count_crossings, lane_at }
import ./survey { Section, Verdict }

// Only this file can change a cable, so these claims hold whatever the page does.
pub type Cable { pub readonly bridge: Bridge, pub readonly plan: Plan }
  claim @plan.size == @bridge.loads.size - 1
  claim count_crossings(@plan) <= @bridge.allowance
  claim every joint in @plan { fits(joint, @bridge) }

// Whether both lanes of a crossing are on the bridge.
fn fits(joint: Crossing?, bridge: Bridge) -> Bool {
  crossing = joint else return true
  crossing.upper < bridge.cords.size and crossing.under < bridge.cords.size
}

// Returns none if the plan isn't one that this bridge allows, as a saved one may not be.
pub fn Cable.of(bridge: Bridge, plan: Plan) -> Cable? {
  claim (result is not none)
    == (plan.size == bridge.loads.size - 1
      and plan.count(it => it is not none) <= bridge.allowance
      and every joint in plan { fits(joint, bridge) })
  claim if result is some(cable) { cable.bridge == bridge and cable.plan == plan }

  if plan.size != bridge.joint_count() or count_crossings(plan) > bridge.allowance { return none }
  if not plan.all(joint => fits(joint, bridge)) { return none }
  Cable { bridge, plan }
}

// No cord ever leaves the bridge's lanes.
pub proof fn cords_stay_on(cable: Cable, cord: Int, section: Int) {
  require 0 <= cord < cable.bridge.cords.size
  claim 0 <= lane_at(cord, cable.plan, section) < cable.bridge.cords.size

  if section > 0 { cords_stay_on(cable, cord, section - 1) }
}

pub fn Cable.crossing_count(self) -> Int { count_crossings(@plan) }
pub fn Cable.sections(self) -> List<Section> { survey.sections(@bridge, @plan) }
pub fn Cable.verdict(self) -> Verdict { survey.judge(@bridge, @plan) }

// Puts a crossing, or none, in place of whatever the joint has. Returns false if that would take
// one more crossing than the bridge allows.
pub fn Cable.set(edit self, joint: Size, crossing: Crossing?) -> Bool {
  require joint < @plan.size and fits(crossing, @bridge)
  spec wanted = (old @plan).with_item_at(joint, crossing)
  claim result == (wanted.count(it => it is not none) <= @bridge.allowance)
  claim if result { @plan == wanted } else { @plan == old @plan }
  claim identical(@bridge, old @bridge)

  is_added = crossing is not none and @plan[joint] is none
  if is_added and @crossing_count() == @bridge.allowance { return false }
  @plan[joint] = crossing
  true
}

// What a press on a gap leads to: one cord on top, then the other, and then no crossing.
pub fn next_twist(present: Crossing?, gap: Size) -> Crossing? {
  first = Crossing { upper: gap, under: gap + 1 }
  if present == first { return first.flipped() }
  if present == first.flipped() { return none }
  first
}

// The cord that lies in this lane of a section, and so arrives in it at the next joint.
pub fn Cable.cord_at(self, section: Size, lane: Size) -> Size {
  for cord in 0..@bridge.lane_count() {
    if route.trace(cord, @plan)[section].lane == lane { return cord }
  }

  panic("every lane has a cord")
}

// How many units a cord has left over at the far bank. It's negative if the cord falls short.
pub fn Cable.spare(self, cord: Size) -> Int {
  @bridge.cords[cord].size - route.trace(cord, @plan)[@plan.size].unit - 1
}

// A cord's strength in a section, which is 0 once it has run out.
pub fn Cable.strength_of(self, cord: Size, section: Size) -> Int {
  @bridge.cords[cord].get(route.trace(cord, @plan)[section].unit) else 0
}
