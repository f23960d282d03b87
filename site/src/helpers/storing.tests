// Ways for page tests to reach the record in the browser's storage. The key and the tests' records
// are written out, and not taken from the program, so that a change to either fails a test.
import test_tabs { BrowserTab }

pub const record_key = "grass-cable"

// Stores a record as another tab would, or removes it.
pub fn store_record(tab: BrowserTab, text: Str?, is_heard: Bool = true) {
  tab.store(:local, record_key, text, is_heard: is_heard)
}

pub fn stored_record(tab: BrowserTab) -> Text? { tab.stored(:local, record_key) }
