import codec
import sha256
import ./bridge { cords_from }
import ./model { model_first_weak }

test "a gorge has the size of its grade, and needs just that many crossings" {
  grade = each(Grade.all)
  bridge = gorge(grade, each(1..=12))
  expect (bridge.lane_count(), bridge.section_count()) == (grade.lanes, grade.sections)
  expect bridge.allowance == grade.crossings + 1
  expect solver.solutions(bridge, grade.crossings - 1).is_empty()

  plan = solver.solutions(bridge, grade.crossings).first() else panic("there's no answer")
  expect model_first_weak(bridge, plan) is none
}

test "a gorge's number always gives the same gorge, and another number gives another" {
  expect gorge(:steep, 7) == gorge(:steep, 7)
  expect gorge(:steep, 7) != gorge(:steep, 8)
}

// A change to the generator would give a different puzzle to everyone who has saved an address.
test "a shared gorge is the one that it always was" {
  expect gorge(:gentle, 12) == Bridge {
    cords: cords_from("13443214 3322144341 54442341"),
    loads: [13, 15, 16, 17, 16, 15, 13],
    allowance: 3,
  }

  expect gorge(:steep, 2041) == Bridge {
    cords: cords_from("525323211 1355235342 44113441433 141245344"),
    loads: [15, 17, 18, 19, 20, 19, 18, 17, 15],
    allowance: 4,
  }

  expect gorge(:fearsome, 99_999) == Bridge {
    cords: cords_from("3442321245324 215344442252 14351444531 334243433214 42143553313514"),
    loads: [18, 19, 21, 22, 23, 23, 23, 22, 21, 19, 18],
    allowance: 5,
  }
}

// Sums up fifty gorges from all over the range of numbers, to notice a change that spares most.
fn fingerprint(grade: Grade) -> Text {
  var written = ""
  for number in 1..100_000 by 2000 {
    bridge = gorge(grade, number)
    for cord in bridge.cords { written.add(cord.map(unit => "{unit}").join("") + " ") }
    written.add(bridge.loads.map(load => "{load}").join(",") + " {bridge.allowance}\n")
  }

  codec.hex(sha256.sha256(written)[..8])
}

test fingerprint {
  :gentle   => "92bf43198ab5ccf2"
  :steep    => "3bb797cefdfee83e"
  :fearsome => "6a2d0db807cc58ce"
}
