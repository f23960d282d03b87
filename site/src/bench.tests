import test_tabs { BoundingBox, BrowserTab, css }
import ./reading { message, open_bridge, send_and_skip, working }

with test_tabs

// Where the first knot is on the page, however far that's scrolled.
fn first_knot(tab: BrowserTab) -> BoundingBox {
  knot = tab.bounding_box(css("#knot-0-0 rect"))
  top = tab.bounding_box(css("header"))
  BoundingBox {
    x: (knot.x - top.x).round(),
    y: (knot.y - top.y).round(),
    width: knot.width.round(),
    height: knot.height.round(),
  }
}

test "on a phone that's held sideways, the cable keeps its size and place as crossings are made" {
  tab = open_bridge("12")
  tab.resize(667, 375)
  before = first_knot(tab)
  for joint in 0..5 { tab.click(css("#knot-{joint}-0")) }
  expect first_knot(tab) == before and not tab.overflows_horizontally(css("html"))
}

// Common screens, and the narrowest window of each arrangement in style.css.
const windows: List<(Int, Int)> = [
  (320, 568), (640, 360), (641, 360), (667, 375), (844, 390), (768, 1024), (901, 400), (1024, 768),
  (1061, 600), (1280, 720), (1920, 1080),
]

// Checks that the page can be played in each window, and returns where the first knot is in each.
fn try_windows(tab: BrowserTab) -> List<BoundingBox> {
  var knots = List<BoundingBox>()
  for (width, height) in windows {
    tab.resize(width, height)
    knot = first_knot(tab)
    expect knot.width >= 24.0 and not tab.overflows_horizontally(css("html"))
    knots.push(knot)

    // Where the cable runs down the page, the sum and the controls are meant to float over it.
    if tab.count(css(".bench.tall")) > 0 { continue }
    parts = tab.bounding_boxes(css("#scene, .controls > *, .bench, .details > *"))
    for at, part in parts { expect not parts[..at].any(other => other.overlaps(part)) }
  }

  knots
}

// Makes crossings that are each given as (joint, upper lane, under lane).
fn cross(tab: BrowserTab, crossings: [(Int, Int, Int)]) {
  for (joint, upper, under) in crossings {
    knot = css("#knot-{joint}-{min(upper, under)}")
    tab.click(knot)
    if upper > under { tab.click(knot) }
  }
}

test "in any window, no message, tag or button moves the knots, shrinks them or covers anything" {
  set_time_limit(120s)
  tab = open_bridge("12")
  tab.set_frame_rate(2)
  at_first = try_windows(tab)

  // This cable has the most tags, and a long message and sum.
  cross(tab, [(0, 4, 3), (1, 4, 3), (7, 3, 4), (8, 3, 2), (9, 4, 3)])
  expect message(tab)
    == "4 sections are too weak. The green and white cords don't reach the far side."
  tab.press_in(css("#knot-9-0"), "end")
  expect working(tab).ends_with("and every cord")
  expect try_windows(tab) == at_first

  // A pass adds a button.
  tab.click("Start over")
  cross(tab, [(0, 2, 1), (2, 3, 2), (4, 3, 4), (5, 3, 4), (9, 2, 3)])
  send_and_skip(tab)
  expect tab.is_visible("Find a new gorge")
  expect try_windows(tab) == at_first
}
