// Medals, as they're won and shown.
import test_tabs { css, open_tab }
import ./helpers/opening { open_bridge }
import ./helpers/playing { put, send_and_skip }
import ./helpers/reading { honors, medals, message, tags, tassels }

with test_tabs

test "a pass earns a ring, the fewest crossings fill it, and a worse pass takes nothing away" {
  tab = open_tab("/")
  tab.click("Cross red and gold after section 4")
  send_and_skip(tab)
  expect medals(tab) == ([], []) and not tab.is_visible("Next bridge")

  tab.click("Cross red and gold after section 1")
  expect medals(tab) == ([], [])
  send_and_skip(tab)
  expect medals(tab) == (["1"], []) and tab.is_visible("The First Twist")

  tab.click("Remove gold over red after section 4")
  send_and_skip(tab)
  expect medals(tab) == ([], ["1"])

  tab.click("Undo")
  send_and_skip(tab)
  expect medals(tab) == ([], ["1"])

  tab.click("Next bridge")
  expect tab.is_visible("The Outer Lanes") and tab.texts(css("[aria-current]")) == ["2"]
  expect tags(tab).is_empty() and tab.is_disabled("Undo")
}

test "leaving in the middle of a walk keeps the pass, and the page reopens at the next bridge" {
  tab = open_tab("/")
  tab.click("Cross red and gold after section 1")
  tab.click("Send the procession")
  tab.click("5. Market Road")
  expect message(tab) == "2 sections are too weak."
  expect tab.is_visible("1. The First Twist, built with the fewest crossings, with a tassel")
  expect open_tab("/").is_visible("The Outer Lanes")
}

test "a wild gorge shows its own medal and tassel beside its title" {
  tab = open_bridge("gentle-7")
  put(tab, "blue", "gold", 3)
  put(tab, "blue", "red", 4)
  put(tab, "gold", "red", 6)
  send_and_skip(tab)
  expect honors(tab) == ["Built"]

  tab.click("Remove gold over red after section 6")
  send_and_skip(tab)
  expect honors(tab) == ["Gold", "Tassel"]
  tab.reload()
  expect honors(tab) == ["Gold", "Tassel"] and tassels(tab).is_empty()

  tab.visit("/?bridge={each("gentle-8", "7")}")
  expect honors(tab).is_empty() and medals(tab) == ([], [])
}
