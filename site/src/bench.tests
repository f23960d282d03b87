import test_tabs { BoundingBox, BrowserTab, css }
import ./reading { open_bridge }

with test_tabs

// Where the first knot is on the page, however far that's scrolled.
fn first_knot(tab: BrowserTab) -> BoundingBox {
  knot = tab.bounding_box(css("#knot-0-0 rect"))
  top = tab.bounding_box(css("header"))
  BoundingBox {
    x: (knot.x - top.x).round(),
    y: (knot.y - top.y).round(),
    width: knot.width.round(),
    height: knot.height.round(),
  }
}

test "on a phone that's held sideways, the cable keeps its size and place as crossings are made" {
  tab = open_bridge("12")
  tab.resize(667, 375)
  before = first_knot(tab)
  for joint in 0..5 { tab.click(css("#knot-{joint}-0")) }
  expect first_knot(tab) == before and not tab.overflows_horizontally(css("html"))
}
