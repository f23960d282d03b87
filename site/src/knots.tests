// Making, flipping and removing crossings, by pointer and by keyboard.
import test_tabs { css }
import ./helpers/opening { open_bridge }
import ./helpers/reading { message, strengths, tags, units, weak_sections }

with test_tabs

test "presses on one knot put red on top, then gold, and then undo the crossing" {
  tab = open_bridge("3")
  expect message(tab) == "1 section is too weak."

  tab.click("Cross red and gold after section 3")
  expect units(tab, "red", "bearing") == "33434" and units(tab, "red", "spent") == "1"
  expect strengths(tab) == "16 16 18 15 18 14" and weak_sections(tab) == "6"
  expect tab.texts(css(".weak .load")) == ["cord short"] and tab.count(css(".shortfall")) == 1
  expect message(tab) == "The red cord doesn't reach the far side."

  tab.click("Crossed red over gold after section 3")
  expect units(tab, "gold", "spent") == "3" and units(tab, "gold", "spare") == ""
  expect strengths(tab) == "16 16 18 15 17 18" and tab.count(css(".shortfall")) == 0
  expect message(tab) == "Every section holds, and every cord reaches."

  tab.click("Crossed gold over red after section 3")
  expect strengths(tab) == "16 16 18 11 16 18" and tags(tab).is_empty()
}

test "a knot is named for the cords that earlier crossings bring to it" {
  tab = open_bridge("3")
  tab.click("Cross red and gold after section 1")
  tab.click("Cross red and blue after section 2")
  expect tab.is_visible("Remove red over blue after section 2")
  expect tab.is_visible("Cross gold and blue after section 3")
}

test "a joint has room for one crossing, which moves to the knot that's pressed" {
  tab = open_bridge("3")
  tab.click("Cross red and gold after section 2")
  tab.click("Cross gold and blue after section 2")
  expect tags(tab) == ["2–3"] and tab.is_visible("Crossed gold over blue after section 2")
}

test "a crossing beyond the allowance is refused, until a tag has removed another" {
  tab = open_bridge("4")
  expect tags(tab) == ["2–3", "3–4", "5–6"] and tab.is_visible("3 of 3 crossings")
  tab.click("Cross red and gold after section 1")
  expect message(tab) == "This bridge allows 3 crossings. Remove one first."
  expect tags(tab).size == 3

  tab.click("Remove red over gold after section 2")
  expect message(tab) == "Every section holds, and every cord reaches."
  expect tab.is_visible("2 of 3 crossings") and tab.count(css(".unused")) == 1
}

test "the arrows move among the knots and stop at the edges, Enter twists and Delete removes" {
  tab = open_bridge("3")
  tab.focus("Cross red and gold after section 1")
  for key in ["left", "up", "right", "right", "right", "left", "down", "down"] { tab.press(key) }
  expect tab.is_focused("Cross gold and blue after section 3")
  expect tab.count(css(`.knot[tabindex="0"]`)) == 1

  tab.press("up")
  tab.press("enter")
  tab.press("space")
  expect tab.is_focused("Crossed gold over red after section 3")

  // Delete belongs to the knot that has the crossing, and not to its neighbor.
  tab.press("down")
  tab.press("delete")
  expect tags(tab) == ["3–4"]
  tab.press("up")
  tab.press("delete")
  expect tags(tab).is_empty()
}
