import ./model { over }

fn walk(cord: Size, plan: Plan) -> List<(Int, Int)> {
  trace(cord, plan).map(place => (place.lane, place.unit))
}

test "a cord that's never crossed keeps its lane, and gives one unit to each section" {
  expect walk(2, [none, over(0, 1), none]) == [(2, 0), (2, 1), (2, 2), (2, 3)]
}

test "a crossing swaps both lanes for good, and slides only the upper cord" {
  plan: Plan = [none, over(0, 1), none]
  expect walk(0, plan) == [(0, 0), (0, 1), (1, 3), (1, 4)]
  expect walk(1, plan) == [(1, 0), (1, 1), (0, 2), (0, 3)]
}

test "a later crossing takes whichever cords are in its lanes by then" {
  plan: Plan = [over(0, 1), over(1, 2), over(1, 0)]
  expect walk(0, plan) == [(0, 0), (1, 2), (2, 4), (2, 5)]
  expect walk(1, plan) == [(1, 0), (0, 1), (0, 2), (1, 3)]
  expect walk(2, plan) == [(2, 0), (2, 1), (1, 2), (0, 4)]
}
