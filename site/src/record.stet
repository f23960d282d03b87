// What's remembered of each bridge that the player has worked on.
import json { Json }
import ./cable { Cable }
import ./levels { Level }
import ./route { Plan }

// Both are by the level's id. A best is the fewest crossings that have carried the procession.
pub data Record { drafts: Map<Text, Plan> = Map(), bests: Map<Text, Int> = Map() }
pub Record is Json

pub type Medal = unbuilt | built | finest

// Notes a cable on which the procession has set out. Only one that passes counts.
pub fn Record.note_trial(edit self, id: Str, cable: Cable) {
  // No best is ever lost or made worse.
  claim every other, best in old @bests { @bests.get(other) is some(now) and now <= best }
  claim if cable.verdict() != :passes { @bests == old @bests }

  if cable.verdict() != :passes { return }
  count = cable.crossing_count()
  @bests[id] = min(count, @bests.get(id) else count)
}

pub fn Record.medal(self, level: Level) -> Medal {
  best = @bests.get(level.id) else return :unbuilt
  if best <= level.fewest { :finest } else { :built }
}

// The cable as the player left it. A draft that doesn't fit the bridge is passed over.
pub fn Record.cable_for(self, level: Level) -> Cable {
  draft = @drafts.get(level.id) else return level.start
  Cable.of(level.start.bridge, draft) else level.start
}

// The first bridge of the journey that's still to be built, or else the last one.
pub fn Record.resume_id(self) -> Text {
  unbuilt = levels.journey.find_where(level => @medal(level) == :unbuilt)
  levels.journey[unbuilt else levels.journey.size - 1].id
}
