// The player's record, which the browser keeps.
import storage
import ./cable { Cable }
import ./levels { Level }
import ./record { Record }
import ./trial { Hint }

const storage_key = "grass-cable"

live slot = storage.slot(storage_key, Record(), from_text: Record.read)
live other_tabs = storage.watch(storage_key, on.outside_change: catch_up())

// A record that couldn't be saved, and what the storage held at the last try.
data Backlog { record: Record, stored: Record }

var backlog: Backlog? = none

pub live record = @slot.value

pub fn keep_draft(level: Level, seen: Cable, changed: Cable) -> Bool {
  change(it => it.keep_draft(level, seen, changed))
}

pub fn note_trial(level: Level, cable: Cable) { change(it => it.note_trial(level, cable)) }

pub fn note_hint(level: Level, seen: Cable, hint: Hint) -> Bool {
  change(it => it.note_hint(level, seen, hint))
}

fn change<R: Owned>(make_change: pure fn(edit Record) -> R) -> R {
  catch_up()
  answer = @slot.change(make_change)
  @backlog = if @slot.has_failed {
    Backlog { record: @slot.value, stored: read_storage() }
  } else {
    none
  }

  answer
}

// Once its save has failed, a slot takes in no other tab's work, and won't change what one has
// saved. So the two are joined here.
fn catch_up() {
  var joined = copy (@backlog else return)
  stored = read_storage()
  joined.record.take_in(stored, joined.stored)
  joined.stored = stored
  @slot.set(joined.record)
  @backlog = if @slot.has_failed { joined } else { none }
}

// Nothing tells a page that there's room again.
task keep_trying {
  run while @backlog is not none

  loop {
    await sleep(1s)
    catch_up()
  }
}

fn read_storage() -> Record {
  text = Storage.get(:local, storage_key) else return Record()
  Record.read(text) else Record()
}
