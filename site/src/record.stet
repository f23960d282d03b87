// What's remembered of each bridge that the player has worked on.
import json { Json, RawJson }
import ./cable { Cable }
import ./levels { Level }
import ./route { Plan }
import ./solver { Aim, crossings_in, is_fewest }
import ./survey { is_sound }
import ./trial { Hint }

// A bridge with neither of these still has its tassel to be earned.
pub type Tassel = earned | given_up
pub Tassel is Json

// Each is by the level's id. A best is the fewest crossings that have carried the procession.
pub type Record {
  pub readonly drafts: Map<Text, Plan> = Map(),
  pub readonly bests: Map<Text, Int> = Map(),
  pub readonly tassels: Map<Text, Tassel> = Map(),
}
  // No best is ever lost or made worse, and only a trial changes one, in this tab or another.
  claim every method {
    every id, best in old @bests { @bests.get(id) is some(now) and now <= best }
  }
  claim every method except [note_trial, take_in] { identical(@bests, old @bests) }
  // No tassel is ever lost, and one that's given up never comes back, unless another tab earned it.
  claim every method {
    every id, tassel in old @tassels { @tassels.get(id) == tassel or @tassels.get(id) == :earned }
  }
  claim every method except [take_in] {
    every id, tassel in old @tassels { @tassels.get(id) == tassel }
  }
  claim every method except [note_trial, note_hint, take_in] { identical(@tassels, old @tassels) }

pub Record is Json

pub type Medal = unbuilt | built | gold

pub fn Record.new() -> Record {
  claim result.drafts.is_empty() and result.bests.is_empty() and result.tassels.is_empty()

  Record {}
}

// Reads what the browser has kept. An entry that's damaged is left out, and doesn't take the rest
// with it. The result is none if the text isn't a JSON object at all.
pub fn Record.read(text: Str) -> Record? {
  if json.try_decode<Record>(text) is some(whole) { return whole }
  tables = try json.try_decode<Map<Text, RawJson>>(text)
  Record {
    drafts: sound_entries(tables.get("drafts")),
    bests: sound_entries(tables.get("bests")),
    tassels: sound_entries(tables.get("tassels")),
  }
}

fn sound_entries<T: Json + Owned>(saved: RawJson?) -> Map<Text, T> {
  var entries = Map<Text, T>()
  table_text = saved?.text() else return entries
  for id, entry in json.try_decode<Map<Text, RawJson>>(table_text) else Map() {
    if json.try_decode<T>(entry.text()) is some(value) { entries[id] = value }
  }

  entries
}

// Whatever the page saves is read back whole.
pub proof fn reads_back(record: Record) { claim Record.read(json.encode(record)) == record }

// Saves a change from the cable that the player saw. Returns false if the bridge has another draft
// by now, as it may if it's open in a second tab.
pub fn Record.keep_draft(edit self, level: Level, seen: Cable, changed: Cable) -> Bool {
  require changed.bridge == level.start.bridge
  spec earlier = (old self).draft_for(level)
  claim result == (earlier is none or earlier == seen)
  claim if result { @draft_for(level) == changed } else { identical(self, old self) }
  claim every id: Text { id == level.id or @drafts.get(id) == (old @drafts).get(id) }

  // Nobody's crossings are replaced by someone who hasn't seen them.
  claim if earlier is some(draft) and draft != seen { @draft_for(level) == draft }

  if @draft_for(level) is some(draft) and draft != seen { return false }
  @drafts[level.id] = copy changed.plan
  true
}

// Notes a cable on which the procession has set out. Only one that passes counts.
pub fn Record.note_trial(edit self, level: Level, cable: Cable) {
  require cable.bridge == level.start.bridge
  spec passes = is_sound(cable.bridge, cable.plan)
  spec used = crossings_in(cable.plan)

  // A pass leaves its bridge with the better of the old best and this cable's count.
  claim if passes {
    @bests.get(level.id) == min(used, (old @bests).get(level.id) else used)
  }

  claim if not passes { identical(self, old self) }
  claim every id: Text { id == level.id or @bests.get(id) == (old @bests).get(id) }
  claim identical(@drafts, old @drafts)

  // Nobody is denied a medal that they've earned, or given one that they haven't.
  claim (@medal(level) != :unbuilt) == ((old self).medal(level) != :unbuilt or passes)
  claim (@medal(level) == :gold)
    == ((old self).medal(level) == :gold or (passes and is_fewest(cable.bridge, used)))

  // It takes a gold cable to earn the tassel, and not just a gold that was won before.
  spec earns = passes and is_fewest(cable.bridge, used) and (old self).tassel(level) is none
  claim @tassel(level) == if earns { some(Tassel.earned) } else { (old self).tassel(level) }
  claim every id: Text { id == level.id or @tassels.get(id) == (old @tassels).get(id) }

  if cable.verdict() != :passes { return }
  count = cable.crossing_count()
  @bests[level.id] = min(count, @bests.get(level.id) else count)
  if count == level.fewest and @tassel(level) is none { @tassels[level.id] = :earned }
}

// Notes a hint that's about to be shown for the cable that the player sees. Returns false if the
// bridge has another draft or aim by now, since the hint would cost its tassel and not stay up.
pub fn Record.note_hint(edit self, level: Level, seen: Cable, hint: Hint) -> Bool {
  spec earlier = (old self).draft_for(level)
  claim result == ((earlier is none or earlier == seen) and hint.aim == (old self).aim(level))
  claim identical(@drafts, old @drafts)
  claim every id: Text { id == level.id or @tassels.get(id) == (old @tassels).get(id) }

  // Once a place or a move may be shown, there's no tassel left to earn, and this didn't earn it.
  claim if result and hint.degree != :how_far {
    @tassel(level) == ((old self).tassel(level) else Tassel.given_up)
  }

  // Nobody pays for a first degree, or for a hint that they aren't shown.
  claim if not result or hint.degree == :how_far { identical(self, old self) }

  if @draft_for(level) is some(draft) and draft != seen { return false }
  if hint.aim != @aim(level) { return false }
  if hint.degree != :how_far and @tassel(level) is none { @tassels[level.id] = :given_up }
  true
}

// Adds what other tabs have saved to a record that couldn't be. `earlier` is what the storage held
// when this record last agreed with it, or took it in.
pub fn Record.take_in(edit self, saved: Record, earlier: Record) {
  // Each bridge has the better of its two medals, and a tassel that either has earned.
  claim every id: Text {
    @bests.get(id) == match ((old @bests).get(id), saved.bests.get(id)) {
      (some(mine), some(theirs)) => some(min(mine, theirs))
      (mine, none) => mine
      (none, theirs) => theirs
    }
  }

  claim every id: Text {
    (@tassels.get(id) == :earned)
        == ((old @tassels).get(id) == :earned or saved.tassels.get(id) == :earned)
      and @tassels.has(id) == ((old @tassels).has(id) or saved.tassels.has(id))
  }

  // Crossings that another tab has saved stand, and all others stay as they are here.
  claim every id: Text {
    @drafts.get(id)
      == if saved.drafts.has(id) and saved.drafts.get(id) != earlier.drafts.get(id) {
        saved.drafts.get(id)
      } else {
        (old @drafts).get(id)
      }
  }

  // Saving the result takes nothing that another tab won, and gives back no chance that it gave up.
  claim every id, best in saved.bests { @bests.get(id) is some(now) and now <= best }
  claim every id, tassel in saved.tassels {
    @tassels.get(id) == tassel or (old @tassels).get(id) == :earned
  }

  for id, plan in saved.drafts {
    if earlier.drafts.get(id) != plan { @drafts[id] = plan }
  }

  for id, best in saved.bests { @bests[id] = min(best, @bests.get(id) else best) }
  for id, tassel in saved.tassels {
    if @tassels.get(id) != :earned { @tassels[id] = tassel }
  }
}

pub fn Record.tassel(self, level: Level) -> Tassel? { @tassels.get(level.id) }

pub fn Record.medal(self, level: Level) -> Medal {
  claim (result != :unbuilt) == @bests.has(level.id)
  claim (result == :gold) == (@bests.get(level.id) is some(best) and best <= level.fewest)

  best = @bests.get(level.id) else return :unbuilt
  if best <= level.fewest { :gold } else { :built }
}

// What the bridge's hints lead to.
pub fn Record.aim(self, level: Level) -> Aim {
  claim (result == :gold) == @bests.has(level.id)

  if @medal(level) == :unbuilt { :pass } else { :gold }
}

// The cable as the player left it, if they've changed it. A draft that doesn't fit the bridge is
// passed over.
pub fn Record.draft_for(self, level: Level) -> Cable? {
  claim if result is some(draft) {
    draft.bridge == level.start.bridge and draft.plan == @drafts.get(level.id)
  }

  claim every cable: Cable {
    if cable.bridge == level.start.bridge and cable.plan == @drafts.get(level.id) {
      result == cable
    }
  }

  Cable.of(level.start.bridge, try @drafts.get(level.id))
}

// The first bridge of the journey that's still to be built, or else the last one.
pub fn Record.resume_id(self) -> Text {
  unbuilt = levels.journey.find_where(level => @medal(level) == :unbuilt)
  levels.journey[unbuilt else levels.journey.size - 1].id
}
