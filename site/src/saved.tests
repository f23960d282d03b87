// Tassels, as they're earned, given up and kept, and all that's saved late.
import test_tabs { BrowserTab, css }
import ./reading {
  ask, lit_knots, medals, message, open_bridge, put, send_and_skip, tags, tassels, warning,
}

with test_tabs

// Wins bridge 4's gold from its start, and returns whether it has a tassel.
fn win_fourth(tab: BrowserTab) -> Bool {
  tab.click(css(".tag", text: "2–3"))
  send_and_skip(tab)
  expect medals(tab) == ([], ["4"])
  has_tassel = tassels(tab) == ["4"]
  mention = if has_tassel { " The tassel is yours." } else { "" }
  expect message(tab) == "Everyone is across, on 2 crossings! Nobody could use fewer.{mention}"
  has_tassel
}

test "a place that's shown in one tab costs the tassel in another" {
  (tab, other) = (open_bridge("4"), open_bridge("4"))
  expect ask(other).ends_with(warning)
  expect ask(tab, times: 2) == "Hint: the next change is at the joint after section 2."
  expect message(other) == "Hint: it takes 1 change, and 2 of 3 crossings can stay."
  expect not win_fourth(other)
}

test "a double click on Hint costs nothing, and nor does a move on another bridge" {
  (tab, other) = (open_bridge("4"), open_bridge("4"))
  tab.double_click("Hint")
  expect message(tab) == "Hint: it takes 1 change, and 2 of 3 crossings can stay.{warning}"
  _ = ask(open_bridge("3"), times: 3)
  expect win_fourth(other)
}

test "Undo, Start over and a reload don't bring the chance back" {
  tab = open_bridge("4")
  tab.click(css(".tag", text: "5–6"))
  _ = ask(tab, times: 2)
  tab.click(each("Undo", "Start over"))
  if each(false, true) { tab.reload() }
  expect not win_fourth(tab)
}

test "a tab that hasn't heard that the tassel was given up can't earn it" {
  tab = open_bridge("4")
  tab.click("Remove red over gold after section 2")
  tab.store(:local, "grass-cable", `{"tassels":{"4":"given_up"}}`, is_heard: false)
  send_and_skip(tab)
  expect medals(tab) == ([], ["4"]) and message(tab).ends_with("Nobody could use fewer.")
}

test "a tab that missed a new cable or medal shows no place for the old, and keeps the chance" {
  tab = open_bridge("3")
  _ = ask(tab)
  elsewhere =
    each(`{"drafts":{"3":[{"upper":0,"under":1},null,null,null,null]}}`, `{"bests":{"3":2}}`)
  tab.store(:local, "grass-cable", elsewhere, is_heard: false)
  expect not ask(tab).starts_with("Hint") and lit_knots(tab) == 0
  expect ask(tab).ends_with(warning)
}

test "with the storage full, a place is still shown, and its cost is saved once there's room" {
  tab = open_bridge("4")
  tab.set_storage_full(true)
  expect ask(tab, times: 2) == "Hint: the next change is at the joint after section 2."
  tab.set_storage_full(false)
  expect not win_fourth(tab)
  tab.reload()
  send_and_skip(tab)
  expect message(tab).ends_with("Nobody could use fewer.")
}

test "after a failed save and then another tab's, what both tabs do is kept" {
  tab = open_bridge("4")
  tab.set_storage_full(true)
  tab.click("Remove red over gold after section 2")
  tab.click("Dismiss")
  tab.set_storage_full(false)
  other = open_bridge("1")
  other.click("Cross red and gold after section 3")
  other.close()

  send_and_skip(tab)
  tab.click("3. Short Measure")
  put(tab, "gold", "red", 3)
  send_and_skip(tab)
  tab.reload()
  expect medals(tab) == ([], ["3", "4"]) and tassels(tab) == ["3", "4"]
  expect tags(tab) == ["3–4"] and tab.is_visible("Crossed gold over red after section 3")
  tab.visit("/?bridge=4")
  expect tags(tab) == ["3–4", "5–6"]
  tab.visit("/?bridge=1")
  expect tags(tab) == ["3–4"]
}

test "if two tabs changed one bridge, both show the saved crossings, and the unsaved gold stands" {
  tab = open_bridge("4")
  tab.set_storage_full(true)
  expect win_fourth(tab)
  tab.set_storage_full(false)
  other = open_bridge("4")
  other.click(css(".tag", text: "5–6"))
  for shown in [tab, other] {
    expect tags(shown) == ["2–3", "3–4"] and medals(shown) == ([], ["4"])
  }

  expect tab.is_disabled("Undo") and not tab.is_visible("Dismiss")
}
