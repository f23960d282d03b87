// Why the search finds every answer and nothing else, and why a hint can be followed.
part of solver

// `places` has each cord's place in the section that follows this start of a plan.
spec fn are_places(bridge: Bridge, start: [Crossing?], places: [Place]) -> Bool {
  places.size == bridge.cords.size and every cord, place in places {
    place.lane == lane_at(cord, start, start.size)
      and place.unit == unit_at(cord, start, start.size)
  }
}

// The search has come this far without passing a weak section.
spec fn has_reached(bridge: Bridge, start: [Crossing?], places: [Place]) -> Bool {
  start.size < bridge.loads.size
    and (every joint in start { fits(joint, bridge) })
    and (every at in 0..start.size { not is_weak(bridge, start, at) })
    and are_places(bridge, start, places)
}

// An answer that begins with `start`, and has no more than `left` crossings after that.
spec fn completes(bridge: Bridge, start: [Crossing?], left: Int, plan: [Crossing?]) -> Bool {
  is_answer(bridge, plan)
    and start.size <= plan.size
    and plan[..start.size] == start
    and crossings_in(plan) <= crossings_in(start) + left
}

// Whether a joint is empty, or crosses two of the first `lanes` lanes.
spec fn is_within(joint: Crossing?, lanes: Int) -> Bool {
  crossing = joint else return true
  crossing.upper < lanes and crossing.under < lanes
}

// Whether a section is weak depends only on the crossings before it.
proof fn section_is_alike(bridge: Bridge, one: [Crossing?], other: [Crossing?], section: Int) {
  require 0 <= section <= one.size and section <= other.size and section < bridge.loads.size
  require every joint in 0..section { one[joint] == other[joint] }
  claim is_weak(bridge, one, section) == is_weak(bridge, other, section)

  // Each cord has come there by the same route.
  prove every cord in 0..bridge.cords.size {
    unit_at(cord, one, section) == unit_at(cord, other, section)
      and carried_by(bridge, one, cord, section) == carried_by(bridge, other, cord, section)
  } by {
    leaves_near_side(cord, one, other, section)
  }
}

proof fn near_side_is_alike(bridge: Bridge, start: [Crossing?], plan: [Crossing?]) {
  require start.size <= plan.size and start.size < bridge.loads.size and plan[..start.size] == start
  claim every at in 0..=start.size { is_weak(bridge, start, at) == is_weak(bridge, plan, at) } by {
    section_is_alike(bridge, start, plan, at)
  }
}

// So the search loses nothing by giving up at a weak section.
proof fn answers_are_not_weak(bridge: Bridge, start: [Crossing?]) {
  require start.size < bridge.loads.size
  claim every plan: Plan {
    if is_answer(bridge, plan) and plan[..start.size] == start {
      not is_weak(bridge, start, start.size)
    }
  } by {
    section_is_alike(bridge, start, plan, start.size)
  }
}

// So once the removals are done, each step fits in the allowance, as the goal does.
proof fn has_no_more_crossings(plan: [Crossing?], goal: [Crossing?]) {
  require plan.size == goal.size
  require every joint, crossing in goal { crossing is not none or plan[joint] is none }
  claim crossings_in(plan) <= crossings_in(goal)

  if plan.size > 0 {
    has_no_more_crossings(plan[..plan.size - 1], goal[..goal.size - 1])
  }
}

// A change at one joint alters the distance to any plan by just that joint's part in it.
proof fn one_joint_counts_once(
  before: [Crossing?],
  after: [Crossing?],
  at: Int,
  plan: [Crossing?],
) {
  require before.size == plan.size and after.size == plan.size and 0 <= at < plan.size
  require every joint in 0..plan.size { joint == at or before[joint] == after[joint] }
  claim distance(after, plan) - Int(after[at] != plan[at])
    == distance(before, plan) - Int(before[at] != plan[at])

  count_differs_at(
    range_list(0, plan.size),
    at,
    joint => after.get(joint) != plan.get(joint),
    joint => before.get(joint) != plan.get(joint),
  )
}
