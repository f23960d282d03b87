// The player's record, which the browser keeps.
import storage
import ./cable { Cable }
import ./levels { Level }
import ./record { Record }
import ./trial { Hint }

const storage_key = "grass-cable"

live slot = storage.slot(storage_key, Record(), from_text: Record.read)
live other_tabs = storage.watch(storage_key, on.outside_change: hear_other_tab())

// A record that isn't known to be saved, and what the storage held when it was last read.
data Backlog { record: Record, stored: Record }

var backlog: Backlog? = none

pub live record = @backlog?.record else @slot.value

pub fn keep_draft(level: Level, seen: Cable, changed: Cable) -> Bool {
  change(it => it.keep_draft(level, seen, changed))
}

pub fn note_trial(level: Level, cable: Cable) { change(it => it.note_trial(level, cable)) }

pub fn note_hint(level: Level, seen: Cable, hint: Hint) -> Bool {
  change(it => it.note_hint(level, seen, hint))
}

fn change<R: Owned>(make_change: pure fn(edit Record) -> R) -> R {
  catch_up()
  if @backlog is some(backlog) {
    var changed = copy backlog.record
    answer = make_change(edit changed)
    @slot.set(changed)
    @backlog = Backlog { ..backlog, record: changed }
    return answer
  }

  answer = @slot.change(make_change)
  if @slot.has_failed {
    @backlog = Backlog { record: @slot.value, stored: read_storage() }
  }

  answer
}

// Nothing tells a page that there's room again. Hearing another tab is no time to try, since the
// rest of its save may be on the way, and would be overwritten.
task keep_trying {
  run while @backlog is not none

  loop {
    await sleep(1s)
    catch_up()
    if @backlog is some(backlog) { @slot.set(backlog.record) }
  }
}

// This may be news of another key, which is too soon to say that a try wasn't overwritten.
fn hear_other_tab() {
  if @backlog is some(backlog) and read_storage() != backlog.record { catch_up() }
}

// Once its save has failed, a slot takes in no other tab's work, and won't change what one has
// saved. So the two are joined here.
fn catch_up() {
  Backlog { record: mine, stored: earlier } = @backlog else return
  stored = read_storage()
  var joined = copy mine
  joined.take_in(stored, earlier)

  // Two tabs that wait for room can write at the same moment, and the browser keeps only one. So a
  // try only counts once it's found in the storage, perhaps with one more press from elsewhere.
  if not @slot.has_failed and (joined == stored or stored.is_within_a_press_of(mine)) {
    @slot.read_again()
    @backlog = none
  } else {
    @backlog = Backlog { record: joined, stored }
  }
}

fn read_storage() -> Record {
  text = Storage.get(:local, storage_key) else return Record()
  Record.read(text) else Record()
}
