import ./bridge { cords_from }
import ./model { any_plan, over, small_bridge }

const footbridge = Bridge {
  cords: cords_from("11111 2222 3333"),
  loads: [1, 1, 1, 1],
  allowance: 2,
}

fn cable_of(plan: Plan) -> Cable {
  Cable.of(footbridge, plan) else panic("the plan doesn't fit")
}

test "a plan is refused if it's the wrong length, off the bridge or over the allowance" {
  expect Cable.of(footbridge, [none, over(2, 1), over(0, 1)]) is not none
  expect Cable.of(footbridge, [none, none]) is none
  expect Cable.of(footbridge, [none, over(2, 3), none]) is none
  expect Cable.of(footbridge, [over(0, 1), over(0, 1), over(0, 1)]) is none
}

test "with the allowance spent, a crossing can be changed or removed but not added" {
  var cable = cable_of([over(0, 1), over(1, 2), none])
  expect not cable.set(2, over(0, 1))
  expect cable.set(0, over(2, 1))
  expect cable.set(1, none)
  expect cable.set(2, over(0, 1))
  expect cable.plan == [over(2, 1), none, over(0, 1)]
}

test "three presses on a gap go round, and a press on another gap moves the crossing there" {
  expect next_twist(none, 1) == over(1, 2)
  expect next_twist(over(1, 2), 1) == over(2, 1)
  expect next_twist(over(2, 1), 1) is none
  expect next_twist(over(1, 0), 1) == over(1, 2)
}

test "each time that a cord goes over, it has one unit less to spare" {
  cable = cable_of([over(0, 1), over(2, 1), none])
  expect [cable.spare(0), cable.spare(1), cable.spare(2)] == [0, 0, -1]
}

test "every lane has a cord at every joint" (bridge_seed: u32, plan_seed: u32) {
  bridge = Bridge { ..small_bridge(bridge_seed), allowance: 4 }
  cable = Cable.of(bridge, any_plan(bridge, plan_seed)) else panic("the plan doesn't fit")
  lanes = List.filled_by(bridge.lane_count(), lane => lane)
  for joint in 0..bridge.joint_count() {
    expect lanes.map(lane => cable.cord_at(joint, lane)).sorted() == lanes
  }
}
