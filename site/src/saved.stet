// The player's record, which the browser keeps.
import storage
import ./cable { Cable }
import ./levels { Level }
import ./record { Record }
import ./trial { Hint }

live slot = storage.slot("grass-cable", Record(), from_text: Record.read)

pub live record = @slot.value

pub fn keep_draft(level: Level, seen: Cable, changed: Cable) -> Bool {
  @slot.change(it => it.keep_draft(level, seen, changed))
}

pub fn note_trial(level: Level, cable: Cable) { @slot.change(it => it.note_trial(level, cable)) }

pub fn note_hint(level: Level, seen: Cable, hint: Hint) -> Bool {
  @slot.change(it => it.note_hint(level, seen, hint))
}
