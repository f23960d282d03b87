// The player's record, which the browser keeps.
import storage
import ./backlog { Backlog }
import ./cable { Cable }
import ./levels { Level }
import ./record { Record }
import ./trial { Hint }

const storage_key = "grass-cable"

live slot = storage.slot(storage_key, Record(), from_text: Record.read)
live other_tabs = storage.watch(storage_key, on.outside_change: hear_other_tab())

// A save that fails leaves the record waiting for room. A later write that succeeds doesn't count
// until it's found in the storage, since two tabs that wait for room can write at the same moment,
// and the browser keeps only one.
type State = saved | waiting_for_room(Backlog) | written(Backlog)

var state = State.saved

fn State.backlog(self) -> read Backlog? {
  match self {
    :saved => none
    :waiting_for_room(backlog) | :written(backlog) => backlog
  }
}

pub live record = @state.backlog()?.record else @slot.value

pub fn keep_draft(level: Level, seen: Cable, changed: Cable) -> Bool {
  change(it => it.keep_draft(level, seen, changed))
}

pub fn note_trial(level: Level, cable: Cable) { change(it => it.note_trial(level, cable)) }

pub fn note_hint(level: Level, seen: Cable, hint: Hint) -> Bool {
  change(it => it.note_hint(level, seen, hint))
}

fn change<R: Owned>(make_change: pure fn(edit Record) -> R) -> R {
  catch_up()
  var backlog = copy @state.backlog() else return change_saved(make_change)
  answer = make_change(edit backlog.record)
  write(backlog)
  answer
}

// While all is saved, the slot itself makes each change to the newest record in the storage.
fn change_saved<R: Owned>(make_change: pure fn(edit Record) -> R) -> R {
  answer = @slot.change(make_change)
  if @slot.has_failed {
    @state = :waiting_for_room(Backlog { record: @slot.value, stored: read_storage() })
  }

  answer
}

// This replaces whatever the storage has, so catch up first.
fn write(take backlog: Backlog) {
  @slot.set(backlog.record)
  @state = if @slot.has_failed { :waiting_for_room(backlog) } else { :written(backlog) }
}

// Moves the state on by what the storage holds now. After a failed save, the slot no longer takes
// in other tabs' work by itself.
fn catch_up() {
  match @state {
    :saved => return
    :waiting_for_room(backlog) => @state = :waiting_for_room(backlog.joined_with(read_storage()))
    :written(backlog) => {
      stored = read_storage()
      if backlog.is_found_in(stored) {
        @slot.read_again()
        @state = :saved
      } else {
        @state = :written(backlog.joined_with(stored))
      }
    }
  }
}

// Nothing tells a page that there's room again, so it tries each second.
task keep_trying {
  run while @state is not :saved

  loop {
    await sleep(1s)
    catch_up()
    if @state.backlog() is some(backlog) { write(backlog) }
  }
}

// Just before a slot saves, it writes another key that starts with ours, and the watch hears that
// too. So the other tab's record may still be on its way. A write from here could overwrite it, and
// finding this tab's own write in the storage wouldn't show that it's going to last.
fn hear_other_tab() {
  backlog = @state.backlog() else return
  if read_storage() != backlog.record { catch_up() }
}

fn read_storage() -> Record {
  text = Storage.get(:local, storage_key) else return Record()
  Record.read(text) else Record()
}
