import test_tabs
import ./helpers/opening { open_bridge }
import ./helpers/playing { ask, put, send_and_skip }
import ./helpers/reading { honors, medals, message, tags, tassels, warning }
import ./helpers/storing { store_record }

with test_tabs

test "a tassel is saved as the procession sets out, and outlasts later hints" {
  tab = open_bridge("7")
  expect ask(tab) == "Hint: it takes 3 changes.{warning}"
  put(tab, "gold", "blue", 2)
  put(tab, "red", "blue", 4)
  put(tab, "gold", "red", 7)
  expect honors(tab).is_empty() and tassels(tab).is_empty()
  tab.click("Send the procession")
  tab.reload()
  expect medals(tab) == ([], ["7"]) and tassels(tab) == ["7"] and honors(tab) == ["Gold", "Tassel"]
  expect tab.is_visible("7. Condor Narrows, built with the fewest crossings, with a tassel")

  tab.click("Start over")
  expect ask(tab) == "Hint for gold: it takes 3 changes."
  expect ask(tab) == "Hint for gold: the next change is at the joint after section 2."
  expect ask(tab) == "Hint for gold: put gold over blue after section 2."
  tab.reload()
  expect tassels(tab) == ["7"] and honors(tab) == ["Gold", "Tassel"]
}

test "a record from before tassels keeps its crossings and medals, and can earn one" {
  tab = open_bridge(
    "7",
    record: `{"drafts":{"7":[null,{"upper":1,"under":2},null,null,null,null,null,null]},"bests":{"3":1}}`,
  )

  expect tags(tab) == ["2–3"] and ask(tab).ends_with(warning)
  tab.visit("/?bridge=3")
  expect medals(tab) == ([], ["3"]) and honors(tab) == ["Gold"] and tassels(tab).is_empty()

  put(tab, "gold", "red", 3)
  send_and_skip(tab)
  expect tassels(tab) == ["3"] and honors(tab) == ["Gold", "Tassel"]
}

test "a worse pass neither earns a tassel for an old gold, nor takes one away" {
  (record, kept) =
    each((`{"bests":{"1":1},"tassels":{}}`, 0), (`{"bests":{"1":1},"tassels":{"1":"earned"}}`, 1))
  tab = open_bridge("1")
  store_record(tab, record)
  put(tab, "red", "gold", 1)
  put(tab, "gold", "red", 4)
  send_and_skip(tab)
  expect message(tab) == "Everyone is across, on 2 crossings! It can be done with 1."
  expect medals(tab) == ([], ["1"]) and tassels(tab).size == kept
}

test "a wild gorge shows its own medal and tassel beside its title" {
  tab = open_bridge("gentle-7")
  put(tab, "blue", "gold", 3)
  put(tab, "blue", "red", 4)
  put(tab, "gold", "red", 6)
  send_and_skip(tab)
  expect honors(tab) == ["Built"]

  tab.click("Remove gold over red after section 6")
  send_and_skip(tab)
  expect honors(tab) == ["Gold", "Tassel"]
  tab.reload()
  expect honors(tab) == ["Gold", "Tassel"] and tassels(tab).is_empty()

  tab.visit("/?bridge={each("gentle-8", "7")}")
  expect honors(tab).is_empty() and medals(tab) == ([], [])
}
