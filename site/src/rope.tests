import ./model { any_plan, over, small_bridge }

const bench = Layout { lanes: 2, sections: 3, pitch: 100.0, most_spare: 2, is_tall: false }

test "the unit that a crossing uses up lies on the joint, between the two lanes" {
  rope = Rope([3, 1, 3, 3, 2], route.trace(0, [over(0, 1), none]), bench)
  expect rope.roles == [:bearing, :spent, :bearing, :bearing, :spare]
  expect middle_of(rope.spine, 1).written() == "156 86"
  expect middle_of(rope.spine, 3).written() == "306 115"
}

test "a cord that falls short ends before the far bank" {
  rope = Rope([3, 1, 3], route.trace(0, [over(0, 1), none]), bench)
  expect rope.roles == [:bearing, :spent, :bearing]
  expect rope.spine.last()?.written() == "256 115"
}

test "every unit is drawn once and in order, and a bearing one is in its section and lane" (
  bridge_seed: u32,
  plan_seed: u32,
) {
  bridge = small_bridge(bridge_seed)
  plan = any_plan(bridge, plan_seed)
  layout = Layout(bridge, false)
  for number, cord in bridge.cords {
    places = route.trace(number, plan)
    rope = Rope(cord, places, layout)
    expect rope.roles.size == cord.size
    for at in 1..rope.spine.size { expect rope.spine[at - 1].x < rope.spine[at].x }
    for section, place in places {
      if place.unit >= cord.size { break }
      middle = middle_of(rope.spine, place.unit)
      expect rope.roles[place.unit] == :bearing
      expect layout.section_start(section) < middle.x < layout.section_start(section + 1)
      expect middle.y.is_near(layout.lane_middle(place.lane), 0.01)
    }
  }
}

test "a cord's thickness goes by the strength of each unit" {
  radii = [0, 1, 2].map(unit => radius_at([1, 5, 3], unit * twists_per_unit + 3).round_to(1))
  expect radii == [2.5, 14.1, 8.3]
}
