// What's there after a reload, even if the saved record is old or damaged.
import test_tabs { wait }
import ./helpers/opening { open_bridge }
import ./helpers/playing { ask, put, send_and_skip }
import ./helpers/reading { honors, medals, message, tags, tassels, warning }
import ./helpers/storing { store_record }

with test_tabs

test "each bridge keeps its own crossings, through a reload and in another tab" {
  tab = open_bridge("3")
  other = open_bridge("4")
  tab.click("Cross red and gold after section 2")
  other.click("Remove red over gold after section 2")
  tab.click("Cross red and blue after section 4")
  tab.click("Undo")
  tab.reload()
  expect tags(tab) == ["2–3"]
  tab.click("4. The Apprentice's Tangle")
  expect tags(tab) == ["3–4", "5–6"]
}

test "a record from before tassels keeps its crossings and medals, and can earn one" {
  tab = open_bridge(
    "7",
    record: `{"drafts":{"7":[null,{"upper":1,"under":2},null,null,null,null,null,null]},"bests":{"3":1}}`,
  )

  expect tags(tab) == ["2–3"] and ask(tab).ends_with(warning)
  tab.visit("/?bridge=3")
  expect medals(tab) == ([], ["3"]) and honors(tab) == ["Gold"] and tassels(tab).is_empty()

  put(tab, "gold", "red", 3)
  send_and_skip(tab)
  expect tassels(tab) == ["3"] and honors(tab) == ["Gold", "Tassel"]
}

test "a saved draft that doesn't fit its bridge is passed over" {
  draft = each(
    `[{"upper":0,"under":1}]`,
    `[{"upper":0,"under":1},{"upper":0,"under":1},{"upper":0,"under":1},null]`,
    `[{"upper":1,"under":2},null,null,null]`,
    `[{"upper":0,"under":0},null,null,null]`,
    "nonsense",
  )

  tab = open_bridge("1")
  store_record(tab, `{"drafts":{"1":[null,{"upper":0,"under":1},null,null]}}`)
  tab.reload()
  expect tags(tab) == ["2–3"]
  store_record(tab, `{"drafts":{"1":?}}`.replace("?", draft))
  tab.reload()
  expect tags(tab).is_empty() and message(tab) == "1 section is too weak."
}

test "a saved draft that's damaged costs no medal and no other draft, now or at the next save" {
  damaged = each(`[{"upper":0,"under":2}]`, `[{"upper":-1,"under":0}]`, `[{"upper":0}]`, `"torn"`)
  text = `{"bests":{"1":1,"2":2},"drafts":{"3":?,"2":[null,{"upper":0,"under":1},null,null,null]}}`
  tab = open_bridge("2")
  store_record(tab, text.replace("?", damaged))
  tab.reload()
  expect medals(tab) == (["2"], ["1"]) and tags(tab) == ["2–3"]

  tab.click("3. Short Measure")
  expect tags(tab).is_empty()
  tab.click("Cross red and gold after section 1")
  tab.visit("/?bridge=2")
  expect medals(tab) == (["2"], ["1"]) and tags(tab) == ["2–3"]
}

test "a table that names a bridge twice is dropped, and the other tables are kept" {
  tab = open_bridge(
    "3",
    record: `{"bests":{"1":1,"2":1,"1":2},"tassels":{"3":"given_up"},"drafts":{"3":[null,null,{"upper":1,"under":0},null,null]}}`,
  )

  tab.set_frame_rate(2)
  expect medals(tab) == ([], []) and tags(tab) == ["3–4"]
  tab.click("Send the procession")
  wait(10s)
  expect message(tab) == "Everyone is across, on 1 crossing! Nobody could use fewer."
  expect tassels(tab).is_empty()
}
