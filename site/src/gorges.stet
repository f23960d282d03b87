// Makes new puzzles. Each is built round a hidden plan, so that it has an answer, and is kept only
// if the solver finds no shorter one.
import math { pi }
import random { Rng }
import ./bridge { Bridge, Cord, Strength, share }
import ./route { Crossing, Plan }
import ./solver { is_fewest }

pub table Grade | title: Str | lanes: Size | sections: Size | crossings: Size {
  gentle        | "Gentle"   | 3           | 7              | 2
  steep         | "Steep"    | 4           | 9              | 3
  fearsome      | "Fearsome" | 5           | 11             | 4
}

// Thin and thick units are both common, so that it matters where each one lands.
const strength_odds: List<Strength> = [1, 1, 1, 2, 2, 3, 3, 3, 4, 4, 4, 4, 5, 5]

// The same number always gives the same gorge, so that it can be shared.
pub fn gorge(grade: Grade, number: Int) -> Bridge {
  claim is_fewest(result, grade.crossings) and result.allowance == grade.crossings + 1

  var rng = random.stream(number, Int(grade))
  invent(edit rng, grade.lanes, grade.sections, grade.crossings)
}

fn invent(edit rng: Rng, lane_count: Size, section_count: Size, crossings: Size) -> Bridge {
  loads = List.filled_by(section_count, at => load_at(at, section_count, lane_count))
  loop {
    plan = hidden_plan(edit rng, lane_count, section_count - 1, crossings)
    cords = spin_cords(edit rng, lane_count, loads, plan)
    bridge = Bridge { cords, loads, allowance: crossings + 1 }
    if solver.fewest(bridge) == crossings { return bridge }
  }
}

// The load is heaviest in the middle of the span.
fn load_at(section: Int, section_count: Int, lane_count: Int) -> Int {
  sag = (pi * F64(section) / F64(section_count - 1)).sin()
  ((2.5 + 0.8 * sag) * F64(lane_count + 2)).round().to_int_clamped()
}

fn hidden_plan(edit rng: Rng, lane_count: Size, joint_count: Size, crossings: Size) -> Plan {
  var plan = Plan.filled(joint_count, none)
  for joint in 0..crossings {
    gap = rng.below(lane_count - 1)
    crossing = Crossing { upper: gap, under: gap + 1 }
    plan[joint] = if rng.chance(0.5) { crossing } else { crossing.flipped() }
  }

  rng.shuffle(edit plan)
  plan
}

// Cords that only just carry the loads when they're crossed by this plan.
fn spin_cords(edit rng: Rng, lane_count: Size, loads: [Int], plan: Plan) -> List<Cord> {
  by_section = loads.map(load => strengths_for(edit rng, lane_count, load))
  var cords = List<Cord>()
  for number in 0..lane_count {
    places = route.trace(number, plan)
    length = places[plan.size].unit + 1 + rng.below(2)
    var cord = List.filled_by(length, _ => any_strength(edit rng))
    for section, place in places { cord[place.unit] = by_section[section][place.lane] }
    cords.push(cord)
  }

  cords
}

// A strength for each lane, which together meet the load with little to spare.
fn strengths_for(edit rng: Rng, lane_count: Size, load: Int) -> List<Strength> {
  loop {
    strengths = List.filled_by(lane_count, _ => any_strength(edit rng))
    var total = 0
    for lane, strength in strengths { total += share(lane, lane_count) * strength }
    if load <= total <= load + 2 { return strengths }
  }
}

fn any_strength(edit rng: Rng) -> Strength { strength_odds[rng.below(strength_odds.size)] }
