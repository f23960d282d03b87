import ./bridge { cords_from }
import ./model { ModelWay, any_plan, model_solutions, model_way, over, small_bridge }

test "the search finds just the plans that pass the plain model" {
  bridge = small_bridge(u32(each(0..60)))
  expected = model_solutions(bridge, bridge.allowance)
  expect solutions(bridge, bridge.allowance) == expected
  expect fewest(bridge) == expected.map(plan => count_crossings(plan)).min()
}

test "hints lead from any cable to one that meets the aim" (
  bridge_seed: u32,
  plan_seed: u32,
  aim: Aim,
) {
  bridge = small_bridge(bridge_seed)
  var cable = Cable.of(bridge, any_plan(bridge, plan_seed)) else return
  for _ in 0..bridge.joint_count() {
    way = find_way(cable, aim) else break
    expect cable.set(way.next.joint, way.next.crossing)
    expect (find_way(cable, aim)?.changes else 0) == way.changes - 1
  }

  expect find_way(cable, aim) is none
  expect (cable.verdict() == :passes) == (fewest(bridge) is not none)
  if aim == :gold and fewest(bridge) is some(count) { expect cable.crossing_count() == count }
}

fn joints_with(way: Way, mark: Mark) -> List<Int> {
  List.filled_by(way.marks.size, joint => joint).filter(joint => way.marks[joint] == mark)
}

test "the way is the one that the plain model finds, ties and all" {
  seed = u32(each(0..60))
  aim = each(Aim.all)
  bridge = small_bridge(seed)
  cable = Cable.of(bridge, any_plan(bridge, seed)) else return
  found = find_way(cable, aim).map(way => ModelWay {
    changes: way.changes,
    staying: joints_with(way, :can_stay),
    going: joints_with(way, :must_change),
    joint: way.next.joint,
    crossing: way.next.crossing,
  })

  expect found == model_way(bridge, cable.plan, aim == :gold)
}

test "a hint makes room before it adds a crossing" {
  bridge = Bridge { cords: cords_from("31333 3333"), loads: [12, 12, 12, 12], allowance: 1 }
  var cable = Cable.of(bridge, [none, none, over(0, 1)]) else panic("the plan doesn't fit")
  expect find_way(cable, :pass)?.next == Step { joint: 2, crossing: none }
  expect cable.set(2, none)
  expect find_way(cable, :pass)?.next == Step { joint: 0, crossing: over(0, 1) }
}
