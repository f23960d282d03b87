// The way for a page test to open a bridge.
import test_tabs { BrowserTab, open_blank_tab }
import ./storing { store_record }

// Unless it's told otherwise, the tab is 1280 by 800, and has a mouse. A `record` is put in the
// storage before the page loads.
pub fn open_bridge(
  id: Str,
  window: (Int, Int)? = none,
  has_touch: Bool = false,
  is_motion_reduced: Bool = false,
  record: Str? = none,
) -> BrowserTab {
  tab = open_blank_tab()
  if window is some((width, height)) { tab.resize(width, height) }
  if has_touch { tab.add_touch_screen() }
  if is_motion_reduced { tab.set_reduced_motion(true) }
  if record is not none { store_record(tab, record) }
  tab.visit("/?bridge={id}")
  tab
}
