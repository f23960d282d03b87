// Work that isn't known to be saved, and how to tell that it has been.
import ./record { Record }

// `record` has all of this tab's work, and `stored` is what the storage held when it was last read.
pub data Backlog { record: Record, stored: Record }

// The same work, with whatever other tabs have saved since the storage was last read.
pub fn Backlog.joined_with(self, stored: Record) -> Backlog {
  var record = copy @record
  record.take_in(stored, @stored)
  Backlog { record, stored }
}

// Whether a write of this work has lasted, so that there's no need to make it again.
pub fn Backlog.is_found_in(self, stored: Record) -> Bool {
  // The tab never stops trying while the storage lacks one of its medals or tassels.
  claim if result {
    every id, best in @record.bests { stored.bests.get(id) is some(kept) and kept <= best }
  }

  claim if result {
    every id, tassel in @record.tassels {
      stored.tassels.get(id) == tassel or stored.tassels.get(id) == :earned
    }
  }

  is_within_a_press(stored, @record) or @joined_with(stored).record == stored
}

// This is a rule of thumb. Just after a write, another tab may put a bridge's crossings back as
// they were. That looks like a lost write, but writing again would undo the player's press. So a
// difference in one bridge's crossings, and in nothing else, is taken to be such a press.
fn is_within_a_press(stored: Record, written: Record) -> Bool {
  stored.bests == written.bests
    and stored.tassels == written.tassels
    and written.drafts.all((id, _) => stored.drafts.has(id))
    and stored.drafts.count((id, plan) => written.drafts.get(id) != plan) <= 1
}
