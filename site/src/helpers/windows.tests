// The windows that the page is tried in, the cables that strain it most, and ways to measure it.
import test_tabs { BoundingBox, BrowserTab, css }
import ../model { over }
import ../route { Plan }
import ./reading { runs_down }

// Common screens, and the narrowest window of each arrangement that arrangements.css lists.
pub const windows: List<(Int, Int)> = [
  (320, 568), (360, 740), (375, 667), (390, 800), (441, 800), (640, 360), (641, 360), (667, 375),
  (844, 390), (768, 1024), (901, 400), (1024, 768), (1061, 600), (641, 900), (1280, 720),
  (1366, 640), (1920, 1080),
]

// On bridge 12, this cable has the most tags, and a long message and sum.
pub const wordy_cable: Plan = [
  over(4, 3), over(4, 3), none, none, none, none, none, over(3, 4), over(3, 2), over(4, 3),
]

// This one passes there, and would win gold without its last crossing.
pub const passing_cable: Plan = [
  over(2, 1), none, over(3, 2), none, over(3, 4), over(3, 4), none, none, none, over(2, 3),
]

// Where the first knot is on the page, however far that's scrolled.
pub fn first_knot(tab: BrowserTab) -> BoundingBox {
  knot = tab.bounding_box(css("#knot-0-0 rect"))
  top = tab.bounding_box(css("header"))
  BoundingBox {
    x: (knot.x - top.x).round(),
    y: (knot.y - top.y).round(),
    width: knot.width.round(),
    height: knot.height.round(),
  }
}

pub fn is_inside(inner: BoundingBox, outer: BoundingBox) -> Bool {
  outer.x <= inner.x
    and inner.x + inner.width <= outer.x + outer.width
    and outer.y <= inner.y
    and inner.y + inner.height <= outer.y + outer.height
}

fn are_apart(parts: [BoundingBox]) -> Bool {
  for at, part in parts {
    if parts[..at].any(other => other.overlaps(part)) { return false }
  }

  true
}

// Checks that everything is whole and big enough, in its place and clear of everything else.
pub fn expect_all_fits(tab: BrowserTab) {
  expect not tab.overflows_horizontally(css("html, .message, .working, .tally"))
  expect tab.bounding_box(css("#knot-0-0 rect")).width.round() >= 24.0

  bar = tab.bounding_box(css(".controls"))
  controls = tab.bounding_boxes(css(".message, .controls button, .onward"))
  expect controls.all(part => is_inside(part, bar)) and are_apart(controls)

  is_tall = runs_down(tab)
  sum = tab.bounding_box(css(if is_tall { ".working" } else { ".details" }))
  expect tab.bounding_boxes(css(".working > *")).all(term => is_inside(term, sum))

  // Where the cable runs down the page, the sum and the controls are meant to float over it.
  if is_tall { return }
  expect are_apart(tab.bounding_boxes(css("#scene, .controls > *, .bench, .details > *")))
}
