// Undo, Redo and Start over.
import test_tabs { css }
import ./helpers/opening { open_bridge }
import ./helpers/playing { send_and_skip }
import ./helpers/reading { message, strengths, tags }

with test_tabs

test "undo and redo step through the changes, and a new change ends redo" {
  tab = open_bridge("3")
  expect tab.is_disabled("Undo") and tab.is_disabled("Redo") and tab.is_disabled("Start over")
  tab.click("Cross red and gold after section 3")
  tab.click("Crossed red over gold after section 3")
  tab.click("Undo")
  expect strengths(tab) == "16 16 18 15 18 14"
  tab.click("Redo")
  expect strengths(tab) == "16 16 18 15 17 18"

  tab.click("Undo")
  tab.click("Undo")
  expect tags(tab).is_empty() and tab.is_disabled("Undo")
  tab.click("Cross red and gold after section 1")
  expect tab.is_disabled("Redo")
}

test "starting over brings back the level's own crossings, and can be undone" {
  tab = open_bridge("4")
  tab.click("Remove red over gold after section 2")
  tab.click("Start over")
  expect tags(tab) == ["2–3", "3–4", "5–6"]
  tab.click("Undo")
  expect tags(tab) == ["3–4", "5–6"]
}

test "a refused crossing leaves nothing to undo" {
  tab = open_bridge("4")
  tab.click("Cross red and gold after section 1")
  expect tab.is_disabled("Undo")
}

test "undo takes back a pass, with its bunting" {
  tab = open_bridge("1")
  tab.click("Cross red and gold after section 1")
  send_and_skip(tab)
  tab.click("Undo")
  expect message(tab) == "1 section is too weak." and tab.count(css(".pennant")) == 0
}

test "redo takes down the flag of a failed walk, and is saved" {
  tab = open_bridge("1")
  tab.click("Cross red and gold after section 1")
  tab.click("Undo")
  send_and_skip(tab)
  tab.click("Redo")
  expect message(tab) == "Every section holds, and every cord reaches."
  tab.reload()
  expect tags(tab) == ["1–2"]
}
