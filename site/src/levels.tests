import ./model { model_first_weak, model_solutions }

test "every bridge of the journey starts weak, and has an answer that the plain model passes" {
  level = each(journey)
  bridge = level.start.bridge
  expect model_first_weak(bridge, level.start.plan) is not none

  plan = solver.solutions(bridge, level.fewest).first() else panic("there's no answer")
  expect model_first_weak(bridge, plan) is none
}

test "no bridge of the journey passes the plain model with less than its fewest crossings" {
  level = each(journey)
  expect model_solutions(level.start.bridge, level.fewest - 1).is_empty()
}

test "the journey is numbered in order, and never gets shorter in crossings" {
  expect journey.map(level => level.id) == List.filled_by(12, at => "{at + 1}")
  expect journey.map(level => level.fewest) == [1, 1, 1, 2, 2, 2, 3, 3, 3, 3, 4, 4]
}

test "a level is found by its id" {
  expect find("3")?.title == "Short Measure"
  expect find("steep-2041")?.title == "Steep Gorge 2041"
  expect find("gentle-007")?.id == "gentle-7"
}

test "any other id finds nothing" {
  expect find(
    each("", "0", "13", "-", "steep", "steep-", "steep-0", "steep--4", "steep-100000", "flat-3")
  ) is none
}
