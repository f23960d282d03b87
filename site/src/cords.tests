// The cords, as they're drawn and as a screen reader hears them.
import test_tabs { css, wait }
import ./helpers/opening { open_bridge }
import ./helpers/reading { frail_patch }

with test_tabs

test "a thin patch glides to its new place, even if the crossing is flipped on the way" {
  tab = open_bridge("3")
  expect frail_patch(tab) == (some("518"), some("57"))
  tab.click("Cross red and gold after section 1")
  wait(200ms)
  tab.click("Crossed red over gold after section 1")
  wait(1s)
  expect frail_patch(tab) == (some("518"), some("115"))

  tab.click("Crossed gold over red after section 1")
  tab.click("Cross red and gold after section 1")
  wait(1s)
  expect frail_patch(tab) == (some("386"), some("115"))
}

test "a screen reader is told each cord's strengths, and what it has to spare" {
  tab = open_bridge("3")
  tab.click("Cross red and gold after section 3")
  expect tab.texts(css(".sr-only li")) == [
    "The red cord starts in lane 1, runs 3 3 4 1 3 4, and is 1 short.",
    "The gold cord starts in lane 2, runs 4 4 4 3 4 4 4, and has 1 to spare.",
    "The blue cord starts in lane 3, runs 3 3 3 3 3 3, and has 0 to spare.",
  ]
}

test "a crossing is drawn where its knot is, with the upper cord on top" {
  tab = open_bridge("3")
  tab.click("Cross red and gold after section 3")
  wait(1s)
  expect tab.attribute(css(".knot.crossed"), "transform") == "translate(452 86)"
  expect tab.attribute(css(".spent text"), "x") == "452"
  expect tab.texts(css(".unit text")).last() == "1"
  expect tab.count(css(".tag .dye-gold + .dye-red")) == 1

  // The red cord would have ended in the middle lane.
  expect tab.attribute(css(".shortfall"), "d") == "M740 115L838 115"
}
