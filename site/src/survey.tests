import ./bridge { cords_from }
import ./model { any_plan, model_first_weak, model_strengths, over, small_bridge }

fn bridge_of(cords: Str, loads: List<Int>) -> Bridge {
  Bridge { cords: cords_from(cords), loads, allowance: 3 }
}

fn strengths(bridge: Bridge, plan: [Crossing?]) -> List<Int> {
  sections(bridge, plan).map(section => section.strength)
}

test "the outer lanes count double" {
  expect strengths(bridge_of("11 51 15 12", [0, 0]), [none]) == [10, 12]
}

test "a crossing uses up a unit of the upper cord, which bears nothing" {
  bridge = bridge_of("1523 4444 1111", [0, 0, 0])
  expect strengths(bridge, [none, none]) == [8, 16, 10]
  expect strengths(bridge, [over(0, 1), none]) == [8, 12, 13]
  expect strengths(bridge, [over(1, 0), none]) == [8, 15, 12]
}

test "a section that just meets its load holds" {
  expect judge(bridge_of("33 22", [10, 10]), [none]) == :passes
  expect judge(bridge_of("33 22", [10, 11]), [none]) == :fails_at(1)
}

test "the first weak section is named, though a later one is weaker" {
  expect judge(bridge_of("3213 3313", [12, 12, 12, 12]), [none, none, none]) == :fails_at(1)
}

test "a cord that falls short fails the cable, however strong the rest are" {
  bridge = bridge_of("111 5555", [1, 1, 1])
  expect judge(bridge, [over(0, 1), none]) == :fails_at(2)
  expect judge(bridge, [over(1, 0), none]) == :passes
}

test "strengths and verdicts match the plain model" (bridge_seed: u32, plan_seed: u32) {
  bridge = small_bridge(bridge_seed)
  plan = any_plan(bridge, plan_seed)
  found = sections(bridge, plan).map(it => if it.is_whole { some(it.strength) } else { none })
  expect found == model_strengths(bridge, plan)

  expected: Verdict = if model_first_weak(bridge, plan) is some(at) {
    :fails_at(at)
  } else {
    :passes
  }

  expect judge(bridge, plan) == expected
}
