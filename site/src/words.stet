// What the page says about a cable. People count sections from 1.
import ./cable { Cable }
import ./record { Tassel }
import ./route { Crossing }
import ./solver { Mark, Step, Way }
import ./trial { Hint }

// Cords are told apart by their dyes, which come in this order.
pub type Dye = red | gold | blue | green | white

pub fn dye_of(cord: Int) -> Dye { Dye.all[cord] }

pub fn dye_at(cable: Cable, section: Size, lane: Size) -> Dye {
  dye_of(cable.cord_at(section, lane))
}

// Such as "red over gold".
pub fn crossing_name(cable: Cable, joint: Size, crossing: Crossing) -> Text {
  "{dye_at(cable, joint, crossing.upper).name} over {dye_at(cable, joint, crossing.under).name}"
}

pub fn joint_name(joint: Size) -> Text { "after section {joint + 1}" }

// How the name of a crossing's button ends.
table mark_ending(mark: Mark?) -> Str {
  some(:can_stay)    => ", can stay"
  some(:must_change) => ", must change"
  none               => ""
}

// The name of the button in one gap of a joint.
pub fn knot_name(cable: Cable, joint: Size, gap: Size, mark: Mark?) -> Text {
  if cable.plan[joint] is some(crossing) and crossing.gap() == gap {
    return "Crossed {crossing_name(cable, joint, crossing)} {joint_name(joint)}{mark_ending(mark)}"
  }

  (one, other) = (dye_at(cable, joint, gap), dye_at(cable, joint, gap + 1))
  "Cross {one.name} and {other.name} {joint_name(joint)}"
}

pub fn tag_name(cable: Cable, joint: Size, crossing: Crossing, mark: Mark?) -> Text {
  "Remove {crossing_name(cable, joint, crossing)} {joint_name(joint)}{mark_ending(mark)}"
}

// How the cable stands, in a sentence or two.
pub fn condition(cable: Cable) -> Text {
  frail = cable.sections().count(section => section.is_whole and not section.holds())
  short = short_cords(cable)
  var sentences = List<Text>()
  if frail > 0 {
    sentences.push("{frail.with_noun("section is", "sections are")} too weak.")
  }

  if not short.is_empty() { sentences.push("{falling_short(short)} the far side.") }
  if sentences.is_empty() {
    "Every section holds, and every cord reaches."
  } else {
    sentences.join(" ")
  }
}

fn short_cords(cable: Cable) -> List<Dye> {
  var short = List<Dye>()
  for cord in 0..cable.bridge.lane_count() {
    if cable.spare(cord) < 0 { short.push(dye_of(cord)) }
  }

  short
}

fn falling_short(dyes: [Dye]) -> Text {
  names = dyes.map(dye => Text(dye.name)).join(" and ")
  if dyes.size == 1 { "The {names} cord doesn't reach" } else { "The {names} cords don't reach" }
}

// Why the procession won't step onto a section.
pub fn why_stopped(cable: Cable, at: Size) -> Text {
  section = cable.sections()[at]
  reason = if section.is_whole {
    "it bears {section.strength} and needs {section.load}"
  } else {
    "a cord has run out"
  }

  "The llama stops at section {at + 1}: {reason}."
}

pub fn praise(crossings: Int, fewest: Int, tassel: Tassel?) -> Text {
  verdict = if crossings != fewest {
    "It can be done with {fewest}."
  } else if tassel == some(:earned) {
    "Nobody could use fewer. The tassel is yours."
  } else {
    "Nobody could use fewer."
  }

  "Everyone is across, on {crossings.with_noun("crossing", "crossings")}! {verdict}"
}

pub fn advice(cable: Cable, hint: Hint, tassel: Tassel?) -> Text {
  heading = if hint.aim == :gold { "Hint for gold" } else { "Hint" }
  warning = if tassel is none { " Asking again gives up the tassel." } else { "" }
  match hint.degree {
    :how_far => "{heading}: {how_far(cable, hint.way)}.{warning}"
    :place => "{heading}: the next change is at the joint {joint_name(hint.way.next.joint)}."
    :move => "{heading}: {move_name(cable, hint.way.next)}."
  }
}

fn how_far(cable: Cable, way: Way) -> Text {
  changes = "it takes {way.changes.with_noun("change", "changes")}"
  made = cable.crossing_count()
  if made == 0 { return changes }
  "{changes}, and {way.staying()} of {made.with_noun("crossing", "crossings")} can stay"
}

fn move_name(cable: Cable, step: Step) -> Text {
  crossing = step.crossing else return "remove the crossing {joint_name(step.joint)}"
  "put {crossing_name(cable, step.joint, crossing)} {joint_name(step.joint)}"
}

// What the drawing of a cord shows, for someone who can't see it.
pub fn cord_summary(cable: Cable, cord: Size) -> Text {
  strengths = cable.bridge.cords[cord].map(strength => "{strength}").join(" ")
  spare = cable.spare(cord)
  ending = if spare < 0 { "is {-spare} short" } else { "has {spare} to spare" }
  "The {dye_of(cord).name} cord starts in lane {cord + 1}, runs {strengths}, and {ending}."
}
