// What a tab does about changes that are made in another.
import test_tabs { css }
import ./helpers/opening { open_bridge }
import ./helpers/playing { ask, send_and_skip }
import ./helpers/reading { lit_knots, medals, message, tags, warning }
import ./helpers/storing { store_record }

with test_tabs

test "a press in a second tab on the same bridge keeps the crossings that were made in the first" {
  tab = open_bridge("7")
  other = open_bridge("7")
  tab.click(css("#knot-0-0"))
  tab.click(css("#knot-2-0"))
  other.click(css("#knot-7-0"))
  tab.reload()
  expect tags(tab) == ["1–2", "3–4", "8–9"]
}

test "a tab that missed a save shows those crossings at its next change, and doesn't replace them" {
  tab = open_bridge("1")
  tab.click(css("#knot-0-0"))
  elsewhere = `{"drafts":{"1":[null,{"upper":0,"under":1},{"upper":0,"under":1},null]}}`
  store_record(tab, elsewhere, is_heard: false)
  tab.click(each(css("#knot-0-0"), "Undo", "Start over"))
  expect tags(tab) == ["2–3", "3–4"] and tab.is_disabled("Undo") and tab.is_disabled("Redo")
  tab.reload()
  expect tags(tab) == ["2–3", "3–4"]
}

test "a tab that missed a new cable or medal shows no place for the old, and keeps the chance" {
  tab = open_bridge("3")
  _ = ask(tab)
  elsewhere =
    each(`{"drafts":{"3":[{"upper":0,"under":1},null,null,null,null]}}`, `{"bests":{"3":2}}`)
  store_record(tab, elsewhere, is_heard: false)
  expect not ask(tab).starts_with("Hint") and lit_knots(tab) == 0
  expect ask(tab).ends_with(warning)
}

test "a pass is added to what another tab has just saved, even before this one has heard of it" {
  tab = open_bridge("1")
  tab.click("Cross red and gold after section 1")
  tab.click("Cross gold and red after section 4")
  store_record(tab, `{"bests":{"1":1,"2":2}}`, is_heard: false)
  send_and_skip(tab)
  expect message(tab).starts_with("Everyone is across, on 2 crossings!")
  tab.reload()
  expect medals(tab) == (["2"], ["1"])
}

test "undo outlasts a change to another bridge, and the cable outlasts a cleared storage" {
  tab = open_bridge("1")
  tab.click(css("#knot-0-0"))
  tab.click(css("#knot-2-0"))
  open_bridge("2").click(css("#knot-1-0"))
  store_record(tab, none)
  expect tags(tab) == ["1–2", "3–4"]
  tab.click("Undo")
  tab.reload()
  expect tags(tab) == ["1–2"]
}
