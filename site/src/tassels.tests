// Tassels, as they're earned, given up and kept.
import test_tabs { css }
import ./helpers/opening { open_bridge }
import ./helpers/playing { ask, put, send_and_skip, win_fourth }
import ./helpers/reading { honors, medals, message, tassels, warning }
import ./helpers/storing { store_record }

with test_tabs

test "a tassel is saved as the procession sets out, and outlasts later hints" {
  tab = open_bridge("7")
  expect ask(tab) == "Hint: it takes 3 changes.{warning}"
  put(tab, "gold", "blue", 2)
  put(tab, "red", "blue", 4)
  put(tab, "gold", "red", 7)
  expect honors(tab).is_empty() and tassels(tab).is_empty()
  tab.click("Send the procession")
  tab.reload()
  expect medals(tab) == ([], ["7"]) and tassels(tab) == ["7"] and honors(tab) == ["Gold", "Tassel"]
  expect tab.is_visible("7. Condor Narrows, built with the fewest crossings, with a tassel")

  tab.click("Start over")
  expect ask(tab) == "Hint for gold: it takes 3 changes."
  expect ask(tab) == "Hint for gold: the next change is at the joint after section 2."
  expect ask(tab) == "Hint for gold: put gold over blue after section 2."
  tab.reload()
  expect tassels(tab) == ["7"] and honors(tab) == ["Gold", "Tassel"]
}

test "a worse pass neither earns a tassel for an old gold, nor takes one away" {
  (record, kept) =
    each((`{"bests":{"1":1},"tassels":{}}`, 0), (`{"bests":{"1":1},"tassels":{"1":"earned"}}`, 1))
  tab = open_bridge("1")
  store_record(tab, record)
  put(tab, "red", "gold", 1)
  put(tab, "gold", "red", 4)
  send_and_skip(tab)
  expect message(tab) == "Everyone is across, on 2 crossings! It can be done with 1."
  expect medals(tab) == ([], ["1"]) and tassels(tab).size == kept
}

test "a place that's shown in one tab costs the tassel in another" {
  (tab, other) = (open_bridge("4"), open_bridge("4"))
  expect ask(other).ends_with(warning)
  expect ask(tab, times: 2) == "Hint: the next change is at the joint after section 2."
  expect message(other) == "Hint: it takes 1 change, and 2 of 3 crossings can stay."
  expect not win_fourth(other)
}

test "a double click on Hint costs nothing, and nor does a move on another bridge" {
  (tab, other) = (open_bridge("4"), open_bridge("4"))
  tab.double_click("Hint")
  expect message(tab) == "Hint: it takes 1 change, and 2 of 3 crossings can stay.{warning}"
  _ = ask(open_bridge("3"), times: 3)
  expect win_fourth(other)
}

test "Undo, Start over and a reload don't bring the chance back" {
  tab = open_bridge("4")
  tab.click(css(".tag", text: "5–6"))
  _ = ask(tab, times: 2)
  tab.click(each("Undo", "Start over"))
  if each(false, true) { tab.reload() }
  expect not win_fourth(tab)
}

test "a tab that hasn't heard that the tassel was given up can't earn it" {
  tab = open_bridge("4")
  tab.click("Remove red over gold after section 2")
  store_record(tab, `{"tassels":{"4":"given_up"}}`, is_heard: false)
  send_and_skip(tab)
  expect medals(tab) == ([], ["4"]) and message(tab).ends_with("Nobody could use fewer.")
}
