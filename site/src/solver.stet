// Finds the plans that pass, in order to give hints and to rate a puzzle.
import ./bridge { Bridge }
import ./cable { Cable, fits }
import ./route { Crossing, Place, Plan, count_crossings, lane_at, leaves_near_side }
import ./survey { carried_by, is_sound, is_weak, unit_at }

part proofs/solver

// A plan that can be made on this bridge, and passes by the survey's rules.
pub spec fn is_answer(bridge: Bridge, plan: [Crossing?]) -> Bool {
  plan.size == bridge.loads.size - 1
    and (every joint in plan { fits(joint, bridge) })
    and is_sound(bridge, plan)
}

pub spec fn crossings_in(plan: [Crossing?]) -> Int { plan.count(joint => joint is not none) }

// Some plan passes with this many crossings, and nobody could use fewer.
pub spec fn is_fewest(bridge: Bridge, count: Int) -> Bool {
  (any plan: Plan { is_answer(bridge, plan) and crossings_in(plan) == count })
    and every plan: Plan {
      if is_answer(bridge, plan) { crossings_in(plan) >= count }
    }
}

// Every plan that passes with no more than `limit` crossings.
pub fn solutions(bridge: Bridge, limit: Size) -> List<Plan> {
  claim every plan in result { is_answer(bridge, plan) and crossings_in(plan) <= limit }
  claim every plan: Plan {
    if is_answer(bridge, plan) and crossings_in(plan) <= limit { result.has(plan) }
  }

  var search = Search { bridge }
  search.extend(List.filled_by(bridge.lane_count(), lane => Place { lane, unit: 0 }), limit)
  search.found
}

// The fewest crossings that pass, or none if no plan within the allowance does.
pub fn fewest(bridge: Bridge) -> Int? {
  claim if result is some(count) { is_fewest(bridge, count) and count <= bridge.allowance }
  claim if result is none {
    every plan: Plan {
      if is_answer(bridge, plan) { crossings_in(plan) > bridge.allowance }
    }
  }

  for limit in 0..=bridge.allowance {
    if not solutions(bridge, limit).is_empty() { return limit }
  }

  none
}

// A search goes from the near bank, and gives up on a plan at its first weak section.
type Search { bridge: Bridge, plan: Plan = [], found: List<Plan> = [] }

// `places` has each cord's place in the section that the plan has reached.
fn Search.extend(edit self, places: [Place], crossings_left: Size) {
  proved require has_reached(@bridge, @plan, places)
  claim identical(@bridge, old @bridge) and @plan == old @plan
  claim every plan: Plan {
    @found.has(plan) == ((old @found).has(plan) or completes(@bridge, @plan, crossings_left, plan))
  }

  proof answers_are_not_weak(@bridge, @plan)
  if not holds(@bridge, @plan, places) { return }
  if @plan.size == @bridge.joint_count() {
    @found.push(@plan)
    return
  }

  @try_joint(none, places, crossings_left)
  if crossings_left <= 0 { return }
  for lane in 1..places.size {
    invariant identical(@bridge, old @bridge) and @plan == old @plan
    invariant every plan: Plan {
      @found.has(plan)
        == ((old @found).has(plan)
          or (completes(@bridge, @plan, crossings_left, plan)
            and is_within(plan[@plan.size], lane)))
    }

    @try_joint(Crossing { upper: lane - 1, under: lane }, places, crossings_left - 1)
    @try_joint(Crossing { upper: lane, under: lane - 1 }, places, crossings_left - 1)
  }
}

fn Search.try_joint(edit self, joint: Crossing?, places: [Place], crossings_left: Size) {
  proved require has_reached(@bridge, @plan, places) and not is_weak(@bridge, @plan, @plan.size)
  proved require @plan.size < @bridge.loads.size - 1 and fits(joint, @bridge)
  claim identical(@bridge, old @bridge) and @plan == old @plan
  spec left = crossings_left + Int(joint is not none)
  claim every plan: Plan {
    @found.has(plan)
      == ((old @found).has(plan)
        or (completes(@bridge, @plan, left, plan) and plan[@plan.size] == joint))
  }

  proof near_side_is_alike(@bridge, @plan, @plan + [joint])
  @plan.push(joint)
  @extend(places.map(place => place.after(joint)), crossings_left)
  _ = @plan.pop()
}

// Whether the section that follows this start of a plan is strong enough.
fn holds(bridge: Bridge, start: [Crossing?], places: [Place]) -> Bool {
  proved require start.size < bridge.loads.size and are_places(bridge, start, places)
  claim result == not is_weak(bridge, start, start.size)

  var strength = 0
  for number, cord in bridge.cords {
    if places[number].unit >= cord.size { return false }
    strength += bridge.support(cord, places[number])
  }

  strength >= bridge.loads[start.size]
}

// A joint to change, and what it should have.
pub data Step { joint: Size, crossing: Crossing? }

// Hints lead to any cable that passes, or to one that also has the fewest crossings.
pub type Aim = pass | gold

pub spec fn meets(bridge: Bridge, aim: Aim, plan: [Crossing?]) -> Bool {
  is_answer(bridge, plan)
    and crossings_in(plan) <= bridge.allowance
    and (aim == :pass or is_fewest(bridge, crossings_in(plan)))
}

// The cable doesn't meet the aim, and some other would.
pub spec fn needs_hint(cable: Cable, aim: Aim) -> Bool {
  not meets(cable.bridge, aim, cable.plan) and any plan: Plan { meets(cable.bridge, aim, plan) }
}

// At how many joints two plans differ.
pub spec fn distance(one: [Crossing?], other: [Crossing?]) -> Int {
  range_list(0, other.size).count(joint => one.get(joint) != other.get(joint))
}

pub spec fn is_nearest(cable: Cable, aim: Aim, goal: [Crossing?]) -> Bool {
  meets(cable.bridge, aim, goal) and every plan: Plan {
    if meets(cable.bridge, aim, plan) { distance(cable.plan, plan) >= distance(cable.plan, goal) }
  }
}

// What a goal makes of one of the cable's crossings.
pub type Mark = can_stay | must_change

// How many changes it takes to meet an aim, each joint's mark, and what comes next.
pub data Way { changes: Int, marks: List<Mark?>, next: Step }

// How many crossings are left alone.
pub fn Way.staying(self) -> Int { @marks.count(mark => mark == some(:can_stay)) }

// Whether all of a way is true of one nearest goal, and its step changes the cable.
pub spec fn leads_nearer(cable: Cable, aim: Aim, way: Way) -> Bool {
  way.next.joint < cable.plan.size
    and cable.plan[way.next.joint] != way.next.crossing
    and any goal: Plan {
      is_nearest(cable, aim, goal)
        and way.changes == distance(cable.plan, goal)
        and way.staying() == crossings_shared(cable.plan, goal)
        and are_marks_for(cable.plan, goal, way.marks)
        and way.next.crossing == goal[way.next.joint]
    }
}

pub spec fn crossings_shared(one: [Crossing?], other: [Crossing?]) -> Int {
  range_list(0, other.size)
    .count(joint => other[joint] is not none and one.get(joint) == some(other[joint]))
}

// Just the crossings have marks, and just those that the goal has too can stay.
pub spec fn are_marks_for(plan: [Crossing?], goal: [Crossing?], marks: [Mark?]) -> Bool {
  marks.size == plan.size and goal.size == plan.size and every joint, mark in marks {
    (mark is none) == (plan[joint] is none)
      and (mark == some(:can_stay)) == (plan[joint] is not none and plan[joint] == goal[joint])
  }
}

pub spec fn has_room_for(cable: Cable, step: Step) -> Bool {
  fits(step.crossing, cable.bridge)
    and crossings_in(cable.plan.with_item_at(step.joint, step.crossing)) <= cable.bridge.allowance
}

// The way to the nearest plan that meets the aim. It's none if the cable meets it already, or if
// nothing does. Removals come first, so that there's room for each step.
pub fn find_way(cable: Cable, aim: Aim) -> Way? {
  claim (result is not none) == needs_hint(cable, aim)
  claim if result is some(way) { leads_nearer(cable, aim, way) }

  // The player is never told to make a crossing that would be refused.
  claim if result is some(way) { has_room_for(cable, way.next) }

  plans = goals(cable.bridge, aim)
  goal = try plans.min_by(plan => (steps_between(cable.plan, plan).size, count_crossings(plan)))
  steps = steps_between(cable.plan, goal)
  next = try steps.min_by(step => (step.crossing is not none, step.joint))

  // Unless the step is a removal, the goal has a crossing wherever the cable has one.
  prove next.crossing is none
    or every joint, crossing in goal { crossing is not none or cable.plan[joint] is none }
  proof if next.crossing is not none {
    has_no_more_crossings(cable.plan.with_item_at(next.joint, next.crossing), goal)
  }

  Way { changes: steps.size, marks: marks_for(cable.plan, goal), next }
}

// Following a way's step leaves exactly one change fewer, and the last step meets the aim.
pub proof fn step_leaves_one_fewer(cable: Cable, aim: Aim, way: Way, after: Cable) {
  require leads_nearer(cable, aim, way) and after.bridge == cable.bridge
  require after.plan == cable.plan.with_item_at(way.next.joint, way.next.crossing)
  claim every goal: Plan {
    if is_nearest(after, aim, goal) { distance(after.plan, goal) == way.changes - 1 }
  }

  claim meets(after.bridge, aim, after.plan) == (way.changes == 1)

  // The step brings no plan more than one change nearer, and it does bring its own goal nearer.
  prove every plan: Plan {
    if plan.size == cable.plan.size {
      distance(after.plan, plan)
        == distance(cable.plan, plan)
          - Int(cable.plan[way.next.joint] != plan[way.next.joint])
          + Int(way.next.crossing != plan[way.next.joint])
    }
  } by {
    one_joint_counts_once(cable.plan, after.plan, way.next.joint, plan)
  }

  prove any goal: Plan {
    meets(cable.bridge, aim, goal) and distance(after.plan, goal) == way.changes - 1
  }

  prove every plan: Plan {
    if plan.size == after.plan.size and distance(after.plan, plan) == 0 { plan == after.plan }
  }
}

fn marks_for(present: [Crossing?], goal: [Crossing?]) -> List<Mark?> {
  require present.size == goal.size
  claim are_marks_for(present, goal, result)
  claim result.count(mark => mark == some(:can_stay)) == crossings_shared(present, goal)

  var marks = List<Mark?>()
  for joint, wanted in goal {
    marks.push(present[joint].map(made => if made == wanted { :can_stay } else { :must_change }))
  }

  marks
}

fn goals(bridge: Bridge, aim: Aim) -> List<Plan> {
  claim every plan: Plan { result.has(plan) == meets(bridge, aim, plan) }

  if aim == :pass { return solutions(bridge, bridge.allowance) }
  limit = fewest(bridge) else return []
  solutions(bridge, limit)
}

fn steps_between(present: [Crossing?], goal: [Crossing?]) -> List<Step> {
  claim result.size == distance(present, goal)
  claim every step in result {
    step.joint < goal.size
      and step.crossing == goal[step.joint]
      and step.crossing != present[step.joint]
  }

  claim every joint, crossing in goal {
    present[joint] == crossing or result.has(Step { joint, crossing })
  }

  var steps = List<Step>()
  for joint, crossing in goal {
    if present[joint] != crossing { steps.push(Step { joint, crossing }) }
  }

  steps
}
