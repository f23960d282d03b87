import test_tabs { BrowserTab, css, wait }
import ./helpers/opening { open_bridge }
import ./helpers/reading { message, strengths, tags, units, weak_sections, working }

with test_tabs

test "presses on one knot put red on top, then gold, and then undo the crossing" {
  tab = open_bridge("3")
  expect message(tab) == "1 section is too weak."

  tab.click("Cross red and gold after section 3")
  expect units(tab, "red", "bearing") == "33434" and units(tab, "red", "spent") == "1"
  expect strengths(tab) == "16 16 18 15 18 14" and weak_sections(tab) == "6"
  expect tab.texts(css(".weak .load")) == ["cord short"] and tab.count(css(".shortfall")) == 1
  expect message(tab) == "The red cord doesn't reach the far side."

  tab.click("Crossed red over gold after section 3")
  expect units(tab, "gold", "spent") == "3" and units(tab, "gold", "spare") == ""
  expect strengths(tab) == "16 16 18 15 17 18" and tab.count(css(".shortfall")) == 0
  expect message(tab) == "Every section holds, and every cord reaches."

  tab.click("Crossed gold over red after section 3")
  expect strengths(tab) == "16 16 18 11 16 18" and tags(tab).is_empty()
}

test "a knot is named for the cords that earlier crossings bring to it" {
  tab = open_bridge("3")
  tab.click("Cross red and gold after section 1")
  tab.click("Cross red and blue after section 2")
  expect tab.is_visible("Remove red over blue after section 2")
  expect tab.is_visible("Cross gold and blue after section 3")
}

test "a joint has room for one crossing, which moves to the knot that's pressed" {
  tab = open_bridge("3")
  tab.click("Cross red and gold after section 2")
  tab.click("Cross gold and blue after section 2")
  expect tags(tab) == ["2–3"] and tab.is_visible("Crossed gold over blue after section 2")
}

test "a crossing beyond the allowance is refused, until a tag has removed another" {
  tab = open_bridge("4")
  expect tags(tab) == ["2–3", "3–4", "5–6"] and tab.is_visible("3 of 3 crossings")
  tab.click("Cross red and gold after section 1")
  expect message(tab) == "This bridge allows 3 crossings. Remove one first."
  expect tags(tab).size == 3

  tab.click("Remove red over gold after section 2")
  expect message(tab) == "Every section holds, and every cord reaches."
  expect tab.is_visible("2 of 3 crossings") and tab.count(css(".unused")) == 1
}

fn frail_patch(tab: BrowserTab) -> (Text?, Text?) {
  label = css(".dye-red .frail text")
  (tab.attribute(label, "x"), tab.attribute(label, "y"))
}

test "a thin patch glides to its new place, even if the crossing is flipped on the way" {
  tab = open_bridge("3")
  expect frail_patch(tab) == (some("518"), some("57"))
  tab.click("Cross red and gold after section 1")
  wait(200ms)
  tab.click("Crossed red over gold after section 1")
  wait(1s)
  expect frail_patch(tab) == (some("518"), some("115"))

  tab.click("Crossed gold over red after section 1")
  tab.click("Cross red and gold after section 1")
  wait(1s)
  expect frail_patch(tab) == (some("386"), some("115"))
}

test "the arrows move among the knots and stop at the edges, Enter twists and Delete removes" {
  tab = open_bridge("3")
  tab.focus("Cross red and gold after section 1")
  for key in ["left", "up", "right", "right", "right", "left", "down", "down"] { tab.press(key) }
  expect tab.is_focused("Cross gold and blue after section 3")
  expect tab.count(css(`.knot[tabindex="0"]`)) == 1

  tab.press("up")
  tab.press("enter")
  tab.press("space")
  expect tab.is_focused("Crossed gold over red after section 3")

  // Delete belongs to the knot that has the crossing, and not to its neighbor.
  tab.press("down")
  tab.press("delete")
  expect tags(tab) == ["3–4"]
  tab.press("up")
  tab.press("delete")
  expect tags(tab).is_empty()
}

test "the sum follows the arrows to the section beyond the knot" {
  tab = open_bridge("3")
  tab.focus("Cross red and gold after section 1")
  tab.press("right")
  expect working(tab).starts_with("Section 3:")
}

test "going back from the first knot shows the first section's sum" {
  tab = open_bridge("3")
  tab.press_in("Cross red and gold after section 1", "left")
  expect working(tab) == "Section 1: 3×2 + 4 + 3×2 = 16, and it needs 14"
  expect tab.is_focused("Cross red and gold after section 1")
}

test "the arrows can show every sum that the pointer can, whichever way the cable runs" {
  tab = open_bridge(each("1", "8"))
  (width, onward, back) = each((1280, "right", "left"), (390, "down", "up"))
  tab.resize(width, 800)
  count = tab.count(css(".ordinal"))
  var by_arrows = List<Text>(), by_pointer = List<Text>()
  tab.focus(css("#knot-0-0"))
  for key in List.filled(count, onward) + List.filled(count, back) {
    tab.press(key)
    by_arrows.push(working(tab))
  }

  for number in 1..=count {
    tab.hover(css(".ordinal", text: "{number}"))
    expect working(tab).starts_with("Section {number}:")
    by_pointer.push(working(tab))
  }

  expect by_pointer.filter(sum => not by_arrows.has(sum)) == []
}

test "a screen reader is told each cord's strengths, and what it has to spare" {
  tab = open_bridge("3")
  tab.click("Cross red and gold after section 3")
  expect tab.texts(css(".sr-only li")) == [
    "The red cord starts in lane 1, runs 3 3 4 1 3 4, and is 1 short.",
    "The gold cord starts in lane 2, runs 4 4 4 3 4 4 4, and has 1 to spare.",
    "The blue cord starts in lane 3, runs 3 3 3 3 3 3, and has 0 to spare.",
  ]
}

test "a crossing is drawn where its knot is, with the upper cord on top" {
  tab = open_bridge("3")
  tab.click("Cross red and gold after section 3")
  wait(1s)
  expect tab.attribute(css(".knot.crossed"), "transform") == "translate(452 86)"
  expect tab.attribute(css(".spent text"), "x") == "452"
  expect tab.texts(css(".unit text")).last() == "1"
  expect tab.count(css(".tag .dye-gold + .dye-red")) == 1

  // The red cord would have ended in the middle lane.
  expect tab.attribute(css(".shortfall"), "d") == "M740 115L838 115"
}
