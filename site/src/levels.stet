// The twelve bridges of the journey, and the wild gorges that lie beyond it.
import ./bridge { Bridge, cords_from }
import ./cable { Cable }
import ./gorges { Grade }
import ./route { Crossing, Plan }
import ./solver { Aim, is_fewest, meets, needs_hint }

pub type Sky = dawn | noon | dusk | night

// The id is what the address and the saved progress know a level by: "3", or "steep-2041".
pub type Level {
  pub readonly id: Text,
  pub readonly title: Text,
  pub readonly story: Text,
  pub readonly sky: Sky,
  pub readonly start: Cable,
  pub readonly fewest: Int,
}
  // The gold medal can be won, and nobody could use fewer crossings than it asks for.
  claim is_fewest(@start.bridge, @fewest) and @fewest <= @start.bridge.allowance

pub fn Level.is_met_by(self, aim: Aim, cable: Cable) -> Bool {
  require cable.bridge == @start.bridge
  claim result == meets(cable.bridge, aim, cable.plan)

  // Any other cable has a hint to be given.
  claim result != needs_hint(cable, aim)

  cable.verdict() == :passes and (aim == :pass or cable.crossing_count() == @fewest)
}

pub const max_gorge_number = 99_999

pub fn find(id: Str) -> Level? {
  // Whatever the address, its bridge allows one crossing more than the fewest.
  claim if result is some(level) { level.start.bridge.allowance == level.fewest + 1 }

  (grade_name, some(digits)) = id.cut('-') else return journey.first_where(level => level.id == id)
  number = try digits.parse_digits(10)
  if not (1 <= number <= max_gorge_number) { return none }
  wild(try Grade.from_name(grade_name), number)
}

// The next bridge of the journey, if there is one.
pub fn after(level: Level) -> Level? {
  at = try journey.find_where(it => it.id == level.id)
  journey.get(at + 1)
}

// The grade of a wild gorge, or none for a bridge of the journey.
pub fn grade_of(level: Level) -> Grade? { Grade.from_name(level.id.cut('-').0) }

pub fn wild_id(grade: Grade, number: Int) -> Text { "{grade.name}-{number}" }

fn wild(grade: Grade, number: Int) -> Level {
  level_of(
    wild_id(grade, number),
    "{grade.title} Gorge {number}",
    "This gorge is on no map. Send its address to a friend, and they'll get the same cords.",
    Sky.all[number % Sky.all.size],
    gorges.gorge(grade, number),
  )
}

// A level may start with crossings already made, each given as (joint, upper lane, under lane).
fn level_of(
  id: Str,
  title: Str,
  story: Str,
  sky: Sky,
  bridge: Bridge,
  made: [(Size, Size, Size)] = [],
) -> Level {
  var plan = Plan.filled(bridge.joint_count(), none)
  for (joint, upper, under) in made { plan[joint] = Crossing { upper, under } }
  start = Cable.of(bridge, plan) else panic("a level's crossings have to fit its bridge")
  fewest = solver.fewest(bridge) else panic("a level has to have an answer")
  Level { id, title, story, sky, start, fewest }
}

fn span(allowance: Size, cords: Str, loads: List<Int>) -> Bridge {
  Bridge { cords: cords_from(cords), loads, allowance }
}

pub const journey: List<Level> = [
  level_of(
    "1",
    "The First Twist",
    "Press a + before the two thin patches to cross the cords. The one on top slides its patch out of line.",
    :dawn,
    span(2, "441444 441444", [10, 10, 10, 10, 10]),
  ),
  level_of(
    "2",
    "The Outer Lanes",
    "The two outer lanes count double. Bring the red cord's thin end into the middle.",
    :dawn,
    span(2, "4442111 3344444 443444", [16, 16, 16, 16, 16, 16]),
  ),
  level_of(
    "3",
    "Short Measure",
    "Going over uses up a unit, and the red cord has none to spare. Press a crossing again to flip it.",
    :dawn,
    span(2, "334134 4443444 333333", [14, 14, 15, 15, 14, 14]),
  ),
  level_of(
    "4",
    "The Apprentice's Tangle",
    "The apprentice made three crossings, and one of them spoils the rest. Take it out.",
    :noon,
    span(3, "34134251 13453234 33511534", [13, 15, 16, 17, 16, 15, 13]),
    made: [(1, 0, 1), (2, 2, 1), (4, 0, 1)],
  ),
  level_of(
    "5",
    "Market Road",
    "A crossing changes nothing behind it, so mend the first weak section and then go on.",
    :noon,
    span(3, "431513115 115543532 3441433", [13, 15, 16, 17, 16, 15, 13]),
  ),
  level_of(
    "6",
    "Four Families",
    "Each family has spun a cord. Swapping the inner two changes no share, but one still slides.",
    :noon,
    span(3, "2443531 4134444 54144124 231431535", [15, 17, 19, 20, 19, 17, 15]),
  ),
  level_of(
    "7",
    "Condor Narrows",
    "The span is longer here. Count the spare ends to see which cords can afford to go over.",
    :dusk,
    span(4, "3124134143 143523121435 4425455131", [13, 14, 15, 16, 17, 16, 15, 14, 13]),
  ),
  level_of(
    "8",
    "After the Rains",
    "Last year's crossings were copied onto this year's cords. Only some of them still help.",
    :dusk,
    span(4, "313153324 25144141212 5554433441 12352433143", [15, 17, 18, 19, 20, 19, 18, 17, 15]),
    made: [(0, 2, 3), (2, 1, 0), (4, 2, 1), (6, 3, 2)],
  ),
  level_of(
    "9",
    "The Salt Caravan",
    "Only two sections are weak, but whatever mends one of them moves everything after it.",
    :dusk,
    span(4, "314534531 1444341433 142142111153 4414445342", [15, 17, 18, 19, 20, 19, 18, 17, 15]),
  ),
  level_of(
    "10",
    "Five Villages",
    "Five cords, and a lane in the very middle that's two crossings from either edge.",
    :night,
    span(4, "42543354425 44132242415 33151541245 121454551 251431423", [
      18, 20, 21, 23, 23, 23, 21, 20, 18,
    ]),
  ),
  level_of(
    "11",
    "The Long Dark",
    "Eleven sections by starlight. Sometimes the crossing that you need comes well before the trouble.",
    :night,
    span(5, "41212442451 323154453521 354323424135 11414341443243", [
      15, 16, 18, 19, 20, 20, 20, 19, 18, 16, 15,
    ]),
  ),
  level_of(
    "12",
    "The Festival Bridge",
    "The whole valley is waiting to cross. Make them a cable that they'll sing about.",
    :night,
    span(5, "453322444143 3332435124415 124543543332 2152142353231 312542143243", [
      18, 19, 21, 22, 23, 23, 23, 22, 21, 19, 18,
    ]),
  ),
]
