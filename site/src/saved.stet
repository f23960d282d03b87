// The player's record, which the browser keeps.
import storage
import ./cable { Cable }
import ./record { Record }

live slot = storage.slot("grass-cable", Record {})

pub live record = @slot.value

pub fn keep_draft(id: Text, cable: Cable) { @slot.change(it => it.drafts[id] = copy cable.plan) }
pub fn note_trial(id: Text, cable: Cable) { @slot.change(it => it.note_trial(id, cable)) }
