// Finds the plans that pass, in order to give hints and to rate a puzzle.
import ./bridge { Bridge }
import ./cable { Cable }
import ./route { Crossing, Place, Plan, count_crossings }

// Every plan that passes with no more than `limit` crossings.
pub fn solutions(bridge: Bridge, limit: Int) -> List<Plan> {
  var search = Search { bridge }
  search.extend(List.filled_by(bridge.lane_count(), lane => Place { lane, unit: 0 }), limit)
  search.found
}

// The fewest crossings that pass, or none if no plan within the allowance does.
pub fn fewest(bridge: Bridge) -> Int? {
  for limit in 0..=bridge.allowance {
    if not solutions(bridge, limit).is_empty() { return limit }
  }

  none
}

// A search goes from the near bank, and gives up on a plan at its first weak section.
type Search { bridge: Bridge, plan: Plan = [], found: List<Plan> = [] }

// `places` has each cord's place in the section that the plan has reached.
fn Search.extend(edit self, places: [Place], crossings_left: Int) {
  if not holds(@bridge, places, @bridge.loads[@plan.size]) { return }
  if @plan.size == @bridge.joint_count() {
    @found.push(@plan)
    return
  }

  @try_joint(none, places, crossings_left)
  if crossings_left <= 0 { return }
  for lane in 1..places.size {
    @try_joint(Crossing { upper: lane - 1, under: lane }, places, crossings_left - 1)
    @try_joint(Crossing { upper: lane, under: lane - 1 }, places, crossings_left - 1)
  }
}

fn Search.try_joint(edit self, joint: Crossing?, places: [Place], crossings_left: Int) {
  @plan.push(joint)
  @extend(places.map(place => place.after(joint)), crossings_left)
  _ = @plan.pop()
}

fn holds(bridge: Bridge, places: [Place], load: Int) -> Bool {
  var strength = 0
  for number, cord in bridge.cords {
    if places[number].unit >= cord.size { return false }
    strength += bridge.support(cord, places[number])
  }

  strength >= load
}

// A joint to change, and what it should have.
pub data Hint { joint: Size, crossing: Crossing? }

// One step toward the passing plan that's nearest to the player's. It's none if the cable passes
// already, or if nothing does. Removals come first, so that there's room for each step.
pub fn hint(cable: Cable) -> Hint? {
  plans = solutions(cable.bridge, cable.bridge.allowance)
  goal = try plans.min_by(plan => (steps_between(cable.plan, plan).size, count_crossings(plan)))
  steps_between(cable.plan, goal).min_by(step => (step.crossing is not none, step.joint))
}

fn steps_between(present: [Crossing?], goal: [Crossing?]) -> List<Hint> {
  var steps = List<Hint>()
  for joint, crossing in goal {
    if present[joint] != crossing { steps.push(Hint { joint, crossing }) }
  }

  steps
}
