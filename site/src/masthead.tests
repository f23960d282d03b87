import test_tabs { css, open_tab, wait }
import ./helpers/opening { open_bridge }
import ./helpers/playing { send_and_skip }
import ./helpers/reading { medals, message, tags, tassels }
import ./helpers/storing { store_record }

with test_tabs

test "a pass earns a ring, the fewest crossings fill it, and a worse pass takes nothing away" {
  tab = open_tab("/")
  tab.click("Cross red and gold after section 4")
  send_and_skip(tab)
  expect medals(tab) == ([], []) and not tab.is_visible("Next bridge")

  tab.click("Cross red and gold after section 1")
  expect medals(tab) == ([], [])
  send_and_skip(tab)
  expect medals(tab) == (["1"], []) and tab.is_visible("The First Twist")

  tab.click("Remove gold over red after section 4")
  send_and_skip(tab)
  expect medals(tab) == ([], ["1"])

  tab.click("Undo")
  send_and_skip(tab)
  expect medals(tab) == ([], ["1"])

  tab.click("Next bridge")
  expect tab.is_visible("The Outer Lanes") and tab.texts(css("[aria-current]")) == ["2"]
  expect tags(tab).is_empty() and tab.is_disabled("Undo")
}

test "leaving in the middle of a walk keeps the pass, and the page reopens at the next bridge" {
  tab = open_tab("/")
  tab.click("Cross red and gold after section 1")
  tab.click("Send the procession")
  tab.click("5. Market Road")
  expect message(tab) == "2 sections are too weak."
  expect tab.is_visible("1. The First Twist, built with the fewest crossings, with a tassel")
  expect open_tab("/").is_visible("The Outer Lanes")
}

test "each bridge keeps its own crossings, through a reload and in another tab" {
  tab = open_bridge("3")
  other = open_bridge("4")
  tab.click("Cross red and gold after section 2")
  other.click("Remove red over gold after section 2")
  tab.click("Cross red and blue after section 4")
  tab.click("Undo")
  tab.reload()
  expect tags(tab) == ["2–3"]
  tab.click("4. The Apprentice's Tangle")
  expect tags(tab) == ["3–4", "5–6"]
}

test "a press in a second tab on the same bridge keeps the crossings that were made in the first" {
  tab = open_bridge("7")
  other = open_bridge("7")
  tab.click(css("#knot-0-0"))
  tab.click(css("#knot-2-0"))
  other.click(css("#knot-7-0"))
  tab.reload()
  expect tags(tab) == ["1–2", "3–4", "8–9"]
}

test "a tab that missed a save shows those crossings at its next change, and doesn't replace them" {
  tab = open_bridge("1")
  tab.click(css("#knot-0-0"))
  elsewhere = `{"drafts":{"1":[null,{"upper":0,"under":1},{"upper":0,"under":1},null]}}`
  store_record(tab, elsewhere, is_heard: false)
  tab.click(each(css("#knot-0-0"), "Undo", "Start over"))
  expect tags(tab) == ["2–3", "3–4"] and tab.is_disabled("Undo") and tab.is_disabled("Redo")
  tab.reload()
  expect tags(tab) == ["2–3", "3–4"]
}

test "undo outlasts a change to another bridge, and the cable outlasts a cleared storage" {
  tab = open_bridge("1")
  tab.click(css("#knot-0-0"))
  tab.click(css("#knot-2-0"))
  open_bridge("2").click(css("#knot-1-0"))
  store_record(tab, none)
  expect tags(tab) == ["1–2", "3–4"]
  tab.click("Undo")
  tab.reload()
  expect tags(tab) == ["1–2"]
}

test "play goes on while the storage is full, and is saved once there's room" {
  tab = open_bridge("7")
  tab.click(css("#knot-0-0"))
  tab.set_storage_full(true)
  tab.click(css("#knot-1-0"))
  tab.click(css("#knot-2-0"))
  tab.click("Undo")
  expect tags(tab) == ["1–2", "2–3"]
  tab.set_storage_full(false)
  tab.click(css("#knot-4-0"))
  tab.reload()
  expect tags(tab) == ["1–2", "2–3", "5–6"]
}

test "a saved draft that doesn't fit its bridge is passed over" {
  draft = each(
    `[{"upper":0,"under":1}]`,
    `[{"upper":0,"under":1},{"upper":0,"under":1},{"upper":0,"under":1},null]`,
    `[{"upper":1,"under":2},null,null,null]`,
    `[{"upper":0,"under":0},null,null,null]`,
    "nonsense",
  )

  tab = open_bridge("1")
  store_record(tab, `{"drafts":{"1":[null,{"upper":0,"under":1},null,null]}}`)
  tab.reload()
  expect tags(tab) == ["2–3"]
  store_record(tab, `{"drafts":{"1":?}}`.replace("?", draft))
  tab.reload()
  expect tags(tab).is_empty() and message(tab) == "1 section is too weak."
}

test "a saved draft that's damaged costs no medal and no other draft, now or at the next save" {
  damaged = each(`[{"upper":0,"under":2}]`, `[{"upper":-1,"under":0}]`, `[{"upper":0}]`, `"torn"`)
  record =
    `{"bests":{"1":1,"2":2},"drafts":{"3":?,"2":[null,{"upper":0,"under":1},null,null,null]}}`
  tab = open_bridge("2")
  store_record(tab, record.replace("?", damaged))
  tab.reload()
  expect medals(tab) == (["2"], ["1"]) and tags(tab) == ["2–3"]

  tab.click("3. Short Measure")
  expect tags(tab).is_empty()
  tab.click("Cross red and gold after section 1")
  tab.visit("/?bridge=2")
  expect medals(tab) == (["2"], ["1"]) and tags(tab) == ["2–3"]
}

test "a pass is added to what another tab has just saved, even before this one has heard of it" {
  tab = open_bridge("1")
  tab.click("Cross red and gold after section 1")
  tab.click("Cross gold and red after section 4")
  store_record(tab, `{"bests":{"1":1,"2":2}}`, is_heard: false)
  send_and_skip(tab)
  expect message(tab).starts_with("Everyone is across, on 2 crossings!")
  tab.reload()
  expect medals(tab) == (["2"], ["1"])
}

test "a table that names a bridge twice is dropped, and the other tables are kept" {
  tab = open_bridge(
    "3",
    record: `{"bests":{"1":1,"2":1,"1":2},"tassels":{"3":"given_up"},"drafts":{"3":[null,null,{"upper":1,"under":0},null,null]}}`,
  )

  tab.set_frame_rate(2)
  expect medals(tab) == ([], []) and tags(tab) == ["3–4"]
  tab.click("Send the procession")
  wait(10s)
  expect message(tab) == "Everyone is across, on 1 crossing! Nobody could use fewer."
  expect tassels(tab).is_empty()
}
