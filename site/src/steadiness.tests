// The knots stay where they are, whatever happens around them.
import random
import test_tabs { BoundingBox, BrowserTab, css, wait }
import ./helpers/opening { open_bridge }
import ./helpers/playing { ask, follow_hints, lay, send_and_skip }
import ./helpers/reading { honors, message, tags, warning, working }
import ./helpers/storing { store_record }
import ./helpers/windows {
  expect_all_fits, first_knot, is_inside, passing_cable, windows, wordy_cable,
}
import ./levels { Level }

with test_tabs

// Checks that all fits in each window, and returns where the first knot is in each.
fn try_windows(tab: BrowserTab) -> List<BoundingBox> {
  windows.map(((width, height)) => {
    tab.resize(width, height)
    expect_all_fits(tab)

    // This is with a mouse. The tools are bigger on a touch screen, and leave less room.
    expect tab.bounding_box(css(".message")).width >= 280.0
    first_knot(tab)
  })
}

// Where every knot is in the window.
fn knots_in(tab: BrowserTab) -> List<BoundingBox> { tab.bounding_boxes(css(".knot rect")) }

// Presses a control, and returns where the knots were once it had been scrolled into reach.
fn press_control(tab: BrowserTab, target: Str, has_touch: Bool) -> List<BoundingBox> {
  if has_touch { tab.finger_down(target, 14.0, 14.0) } else { tab.hover(target) }
  before = knots_in(tab)
  if has_touch {
    tab.finger_up()
  } else {
    tab.pointer_down()
    tab.pointer_up()
  }

  before
}

// A knot, a tag, Undo, Redo, Start over or Hint. Knots come up most, so that the allowance fills.
fn any_control(tab: BrowserTab, level: Level, edit rng: random.Rng) -> Text {
  made = tags(tab)
  tool = css(".tools > :nth-child({rng.between(1, 4)})")
  if rng.chance(0.2) and not made.is_empty() {
    return css(".tag", text: made[rng.below(made.size)])
  }

  if rng.chance(0.3) and tab.is_enabled(tool) { return tool }
  bridge = level.start.bridge
  css("#knot-{rng.below(bridge.joint_count())}-{rng.below(bridge.lane_count() - 1)}")
}

test "on a phone that's held sideways, the cable keeps its size and place as crossings are made" {
  tab = open_bridge("12")
  tab.resize(667, 375)
  before = first_knot(tab)
  for joint in 0..5 { tab.click(css("#knot-{joint}-0")) }
  expect first_knot(tab) == before and not tab.overflows_horizontally(css("html"))
}

test "in any window, no message, tag or button moves the knots, shrinks them or covers anything" {
  set_time_limit(240s)
  tab = open_bridge("12")
  tab.set_frame_rate(2)
  at_first = try_windows(tab)

  lay(tab, wordy_cable)
  expect message(tab)
    == "4 sections are too weak. The green and white cords don't reach the far side."
  tab.press_in(css("#knot-9-0"), "end")
  expect working(tab).ends_with("and every cord")
  expect try_windows(tab) == at_first

  // A pass adds a button.
  tab.click("Start over")
  lay(tab, passing_cable)
  send_and_skip(tab)
  expect tab.is_visible("Find a new gorge")
  expect try_windows(tab) == at_first

  // The longest kind of hint comes beside that button.
  expect ask(tab).starts_with("Hint for gold:") and message(tab).ends_with("can stay.{warning}")
  expect try_windows(tab) == at_first
}

test "on a phone that's scrolled to the end, each hint is on the screen and moves nothing" {
  set_time_limit(120s)
  (width, height) = each((320, 568), (390, 844), (521, 800), (768, 1024))
  tab = open_bridge("12")
  store_record(tab, `{"bests":{"12":5}}`)
  tab.resize(width, height)
  lay(tab, wordy_cable[..2])
  tab.scroll_by(css("html"), 0.0, 5000.0)
  before = tab.bounding_boxes(css("#knot-9-0 rect, .controls"))
  screen = BoundingBox { x: 0.0, y: 0.0, width: F64(width), height: F64(height) }
  for _ in 0..3 {
    tab.press("h")
    expect message(tab).starts_with("Hint for gold:")
    expect is_inside(tab.bounding_box(css(".advice")), screen)
    expect tab.bounding_boxes(css("#knot-9-0 rect, .controls")) == before
  }
}

test "on a phone that's scrolled to the end, three taps on one spot go round one knot" {
  tab = open_bridge("4", window: (390, 800), has_touch: true)
  tab.scroll_by(css("html"), 0.0, 5000.0)
  before = knots_in(tab)
  for name in ["Crossed blue over gold", "Cross gold and blue", "Crossed gold over blue"] {
    tab.tap(css("#knot-4-0"))
    wait(1s)
    expect tab.name_of(css("#knot-4-0")) == "{name} after section 5" and knots_in(tab) == before
  }
}

test "on a phone that's scrolled to the end, removing the second of two crossings moves no knot" {
  tab = open_bridge("7", window: (390, 800), has_touch: true)
  for joint in [5, 6] {
    tab.tap(css("#knot-{joint}-0"))
    wait(1s)
  }

  tab.scroll_by(css("html"), 0.0, 5000.0)
  before = knots_in(tab)
  for _ in 0..2 {
    tab.tap(css("#knot-6-0"))
    wait(1s)
    expect knots_in(tab) == before
  }

  expect tags(tab) == ["6–7"]
}

test "in any window, however it's scrolled, nothing that's done to the cable moves a knot" {
  set_time_limit(120s)
  (at, has_touch) = (each(0..windows.size), each(false, true))
  var rng = random.new(2 * at + Int(has_touch))
  for id in ["{rng.between(1, 10)}", "12"] {
    level = levels.find(id) else panic("there's no such bridge")
    tab = open_bridge(id, window: windows[at], has_touch: has_touch)
    tab.set_frame_rate(2)

    // The first change after a pass also takes a button away.
    follow_hints(tab)
    send_and_skip(tab)
    length = tab.bounding_box(css("html")).height
    for _ in 0..12 {
      tab.scroll_by(css("html"), 0.0, if rng.chance(0.7) { 5000.0 } else { -F64(rng.below(600)) })
      before = press_control(tab, any_control(tab, level, edit rng), has_touch)
      wait(600ms)
      expect knots_in(tab) == before

      // A page that keeps its length can't move them from any other place either.
      expect tab.bounding_box(css("html")).height == length
    }

    tab.close()
  }
}

test "a medal and a tassel beside the longest title don't move the knots" {
  set_time_limit(120s)
  tab = open_bridge("4")
  tab.resize(each(320, 330, 360), 640)
  before = first_knot(tab)
  tab.click("Remove red over gold after section 2")
  send_and_skip(tab)
  expect honors(tab) == ["Gold", "Tassel"] and first_knot(tab) == before
  expect not tab.overflows_horizontally(css("html"))
}
