// A bridge to be built: the cords that the villagers bring, and what the cable has to carry.
import ./route { Place }

pub type Strength = Int where 1 <= it <= 5

// A cord is the strength of each unit of its length, starting at the near bank.
pub type Cord = List<Strength>

// There's a load for each section. The allowance is the most crossings that the cable may have.
pub data Bridge { cords: List<Cord>, loads: List<Int>, allowance: Size }
  where cords.size >= 2 and loads.size >= 2

pub fn Bridge.lane_count(self) -> Size { @cords.size }
pub fn Bridge.section_count(self) -> Size { @loads.size }
pub fn Bridge.joint_count(self) -> Size { @loads.size - 1 }

// The two outer lanes carry twice as much as an inner one.
pub fn share(lane: Int, lane_count: Int) -> Int {
  if lane == 0 or lane == lane_count - 1 { 2 } else { 1 }
}

// What a cord adds to the section in which it has this place. One that has run out adds nothing.
pub fn Bridge.support(self, cord: Cord, place: Place) -> Int {
  if 0 <= place.unit < cord.size { share(place.lane, @lane_count()) * cord[place.unit] } else { 0 }
}

// Reads cords that are written with a digit for each unit, as in "3142 2251".
pub fn cords_from(digits: Str) -> List<Cord> {
  digits.words().list().map(word => word.bytes.map(strength_from))
}

fn strength_from(digit: u8) -> Strength {
  Strength.of(Int(digit) - '0') else panic("a strength is a digit from 1 to 5")
}
