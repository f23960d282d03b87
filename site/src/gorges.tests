import ./model { model_first_weak }

test "a gorge has the size of its grade, and needs just that many crossings" {
  grade = each(Grade.all)
  bridge = gorge(grade, each(1..=12))
  expect (bridge.lane_count(), bridge.section_count()) == (grade.lanes, grade.sections)
  expect bridge.allowance == grade.crossings + 1
  expect solver.solutions(bridge, grade.crossings - 1).is_empty()

  plan = solver.solutions(bridge, grade.crossings).first() else panic("there's no answer")
  expect model_first_weak(bridge, plan) is none
}

test "a gorge's number always gives the same gorge, and another number gives another" {
  expect gorge(:steep, 7) == gorge(:steep, 7)
  expect gorge(:steep, 7) != gorge(:steep, 8)
}

// A change to the generator would give a different puzzle to everyone who has saved an address.
test "a shared gorge is the one that it always was" {
  expect gorge(:gentle, 12).cords == bridge.cords_from("13443214 3322144341 54442341")
}
