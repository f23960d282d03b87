// A slow, plain model of the rules for tests to compare with, and small puzzles to try it on.
// The model handles the cords as a villager would: it swaps them round and pulls units off them.
import random
import ./bridge { Bridge, Cord }
import ./route { Crossing, Plan }

pub fn over(upper: Size, under: Size) -> Crossing? { Crossing { upper, under } }

// The strength of each section, or none where a cord has run out.
pub fn model_strengths(bridge: Bridge, plan: [Crossing?]) -> List<Int?> {
  var lanes = bridge.cords.map(cord => cord.reversed())
  var strengths = List<Int?>()
  for section in 0..bridge.loads.size {
    if section > 0 and plan[section - 1] is some(crossing) {
      _ = lanes[crossing.upper].pop()
      lanes.swap(crossing.upper, crossing.under)
    }

    var units = List<Int>()
    for edit lane in lanes {
      if lane.pop() is some(unit) { units.push(unit) }
    }

    is_whole = units.size == lanes.size
    strengths.push(if is_whole { units.sum() + units[0] + units[units.size - 1] } else { none })
  }

  strengths
}

pub fn model_first_weak(bridge: Bridge, plan: [Crossing?]) -> Int? {
  for section, found in model_strengths(bridge, plan) {
    strength = found else return section
    if strength < bridge.loads[section] { return section }
  }

  none
}

// A puzzle of five sections, drawn from a seed. About half of its sections hold as they are.
pub fn small_bridge(seed: u32) -> Bridge {
  var rng = random.new(seed)
  lane_count = rng.between(2, 4)
  var cords = List<Cord>()
  for _ in 0..lane_count {
    cords.push(List.filled_by(rng.between(5, 7), _ => rng.between(1, 5)))
  }

  loads = List.filled_by(5, _ => rng.between(2, 3) * (lane_count + 2) - rng.below(3))
  Bridge { cords, loads, allowance: 3 }
}

// Everything that a joint can hold, starting with nothing.
pub fn choices(bridge: Bridge) -> List<Crossing?> {
  var found: List<Crossing?> = [none]
  for lane in 1..bridge.cords.size { found.extend([over(lane - 1, lane), over(lane, lane - 1)]) }
  found
}

// Tries every plan that has no more than `limit` crossings.
pub fn model_solutions(bridge: Bridge, limit: Int) -> List<Plan> {
  var plans: List<Plan> = [[]]
  for _ in 0..bridge.joint_count() {
    plans = plans.flat_map(plan => choices(bridge).map(choice => plan + [choice]))
    plans.retain(plan => plan.count(joint => joint is not none) <= limit)
  }

  plans.filter(plan => model_first_weak(bridge, plan) is none)
}

// What a hint should say: the changes that it takes, the joints whose crossings can stay and must
// change, and the next change.
pub data ModelWay {
  changes: Int,
  staying: List<Int>,
  going: List<Int>,
  joint: Size,
  crossing: Crossing?,
}

pub fn model_way(bridge: Bridge, plan: Plan, is_for_gold: Bool) -> ModelWay? {
  var goals = model_solutions(bridge, bridge.allowance)
  goals.sort_by(goal => goal.count(joint => joint is not none))
  least = (try goals.first()).count(joint => joint is not none)
  if is_for_gold {
    goals.retain(goal => goal.count(joint => joint is not none) == least)
  }

  joints = List.filled_by(plan.size, joint => joint)
  goals.sort_by(goal => joints.count(joint => goal[joint] != plan[joint]))
  goal = goals[0]
  to_change = joints.filter(joint => goal[joint] != plan[joint])
  joint = to_change.first_where(it => goal[it] is none) else try to_change.first()
  staying = joints.filter(it => plan[it] is not none and not to_change.has(it))
  going = to_change.filter(it => plan[it] is not none)
  ModelWay { changes: to_change.size, staying, going, joint, crossing: goal[joint] }
}

pub fn any_plan(bridge: Bridge, seed: u32) -> Plan {
  var rng = random.new(seed)
  all = choices(bridge)
  List.filled_by(bridge.joint_count(), _ => if rng.chance(0.5) {
    none
  } else {
    all[rng.below(all.size)]
  })
}
