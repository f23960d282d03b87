import random
import test_tabs { BoundingBox, BrowserTab, css, wait }
import ./helpers/opening { open_bridge }
import ./helpers/playing { ask, follow_hints, lay, put, send_and_skip }
import ./helpers/reading { honors, marks, message, runs_down, tags, warning, working }
import ./helpers/storing { store_record }
import ./helpers/windows {
  expect_all_fits, first_knot, is_inside, passing_cable, windows, wordy_cable,
}
import ./levels { Level }
import ./model { over }

with test_tabs

test "on a phone that's held sideways, the cable keeps its size and place as crossings are made" {
  tab = open_bridge("12")
  tab.resize(667, 375)
  before = first_knot(tab)
  for joint in 0..5 { tab.click(css("#knot-{joint}-0")) }
  expect first_knot(tab) == before and not tab.overflows_horizontally(css("html"))
}

// Checks that all fits in each window, and returns where the first knot is in each.
fn try_windows(tab: BrowserTab) -> List<BoundingBox> {
  windows.map(((width, height)) => {
    tab.resize(width, height)
    expect_all_fits(tab)

    // This is with a mouse. The tools are bigger on a touch screen, and leave less room.
    expect tab.bounding_box(css(".message")).width >= 280.0
    first_knot(tab)
  })
}

test "in any window, no message, tag or button moves the knots, shrinks them or covers anything" {
  set_time_limit(120s)
  tab = open_bridge("12")
  tab.set_frame_rate(2)
  at_first = try_windows(tab)

  lay(tab, wordy_cable)
  expect message(tab)
    == "4 sections are too weak. The green and white cords don't reach the far side."
  tab.press_in(css("#knot-9-0"), "end")
  expect working(tab).ends_with("and every cord")
  expect try_windows(tab) == at_first

  // A pass adds a button.
  tab.click("Start over")
  lay(tab, passing_cable)
  send_and_skip(tab)
  expect tab.is_visible("Find a new gorge")
  expect try_windows(tab) == at_first

  // The longest kind of hint comes beside that button.
  expect ask(tab).starts_with("Hint for gold:") and message(tab).ends_with("can stay.{warning}")
  expect try_windows(tab) == at_first
}

test "on a phone that's scrolled to the end, each hint is on the screen and moves nothing" {
  set_time_limit(120s)
  (width, height) = each((320, 568), (390, 844), (521, 800), (768, 1024))
  tab = open_bridge("12")
  store_record(tab, `{"bests":{"12":5}}`)
  tab.resize(width, height)
  lay(tab, wordy_cable[..2])
  tab.scroll_by(css("html"), 0.0, 5000.0)
  before = tab.bounding_boxes(css("#knot-9-0 rect, .controls"))
  screen = BoundingBox { x: 0.0, y: 0.0, width: F64(width), height: F64(height) }
  for _ in 0..3 {
    tab.press("h")
    expect message(tab).starts_with("Hint for gold:")
    expect is_inside(tab.bounding_box(css(".advice")), screen)
    expect tab.bounding_boxes(css("#knot-9-0 rect, .controls")) == before
  }
}

// Where every knot is in the window.
fn knots_in(tab: BrowserTab) -> List<BoundingBox> { tab.bounding_boxes(css(".knot rect")) }

test "on a phone that's scrolled to the end, three taps on one spot go round one knot" {
  tab = open_bridge("4", window: (390, 800), has_touch: true)
  tab.scroll_by(css("html"), 0.0, 5000.0)
  before = knots_in(tab)
  for name in ["Crossed blue over gold", "Cross gold and blue", "Crossed gold over blue"] {
    tab.tap(css("#knot-4-0"))
    wait(1s)
    expect tab.name_of(css("#knot-4-0")) == "{name} after section 5" and knots_in(tab) == before
  }
}

test "on a phone that's scrolled to the end, removing the second of two crossings moves no knot" {
  tab = open_bridge("7", window: (390, 800), has_touch: true)
  for joint in [5, 6] {
    tab.tap(css("#knot-{joint}-0"))
    wait(1s)
  }

  tab.scroll_by(css("html"), 0.0, 5000.0)
  before = knots_in(tab)
  for _ in 0..2 {
    tab.tap(css("#knot-6-0"))
    wait(1s)
    expect knots_in(tab) == before
  }

  expect tags(tab) == ["6–7"]
}

// Presses a control, and returns where the knots were once it had been scrolled into reach.
fn press_control(tab: BrowserTab, target: Str, has_touch: Bool) -> List<BoundingBox> {
  if has_touch { tab.finger_down(target, 14.0, 14.0) } else { tab.hover(target) }
  before = knots_in(tab)
  if has_touch {
    tab.finger_up()
  } else {
    tab.pointer_down()
    tab.pointer_up()
  }

  before
}

// A knot, a tag, Undo, Redo, Start over or Hint. Knots come up most, so that the allowance fills.
fn any_control(tab: BrowserTab, level: Level, edit rng: random.Rng) -> Text {
  made = tags(tab)
  tool = css(".tools > :nth-child({rng.between(1, 4)})")
  if rng.chance(0.2) and not made.is_empty() {
    return css(".tag", text: made[rng.below(made.size)])
  }

  if rng.chance(0.3) and tab.is_enabled(tool) { return tool }
  bridge = level.start.bridge
  css("#knot-{rng.below(bridge.joint_count())}-{rng.below(bridge.lane_count() - 1)}")
}

test "in any window, however it's scrolled, nothing that's done to the cable moves a knot" {
  set_time_limit(120s)
  (at, has_touch) = (each(0..windows.size), each(false, true))
  var rng = random.new(2 * at + Int(has_touch))
  for id in ["{rng.between(1, 10)}", "12"] {
    level = levels.find(id) else panic("there's no such bridge")
    tab = open_bridge(id, window: windows[at], has_touch: has_touch)
    tab.set_frame_rate(2)

    // The first change after a pass also takes a button away.
    follow_hints(tab)
    send_and_skip(tab)
    length = tab.bounding_box(css("html")).height
    for _ in 0..12 {
      tab.scroll_by(css("html"), 0.0, if rng.chance(0.7) { 5000.0 } else { -F64(rng.below(600)) })
      before = press_control(tab, any_control(tab, level, edit rng), has_touch)
      wait(600ms)
      expect knots_in(tab) == before

      // A page that keeps its length can't move them from any other place either.
      expect tab.bounding_box(css("html")).height == length
    }

    tab.close()
  }
}

// Checks that there's a mark on each crossing and each tag, big enough to see and off every number.
fn expect_clear_marks(tab: BrowserTab, least_width: F64) {
  var numbers = tab.bounding_boxes(css(".unit circle, .bench text, .tag span, .tally"))

  // Where the cable runs down the page, the sum is meant to float over it and its marks.
  if not runs_down(tab) { numbers.push(tab.bounding_box(css(".working"))) }
  shown = tab.bounding_boxes(css(".mark"))
  expect shown.size == 2 * tab.count(css(".tag"))
  for mark in shown {
    expect mark.width >= least_width and not numbers.any(number => number.overlaps(mark))
  }
}

test "on a phone, bridge 8's marks hide no number, and go with a refusal" {
  tab = open_bridge("8")
  tab.resize(390, 800)
  _ = ask(tab, times: 2)
  wait(1s)
  expect marks(tab) == ([1, 5], [3, 7])
  expect_clear_marks(tab, 14.0)
  tab.click(css("#knot-1-0"))
  expect message(tab) == "This bridge allows 4 crossings. Remove one first."
  expect marks(tab) == ([], [])
}

test "in any window, marks can be seen, hide no number and move no knot or tag" {
  set_time_limit(120s)
  tab = open_bridge("12")
  tab.set_frame_rate(2)
  store_record(tab, `{"tassels":{"12":"given_up"}}`)

  // A number is nearest to a mark where one crossing follows another, with the other cord on top.
  lay(tab, [
    over(2, 1), over(2, 1), over(3, 2), none, none, none, none, none, over(3, 4), over(3, 4),
  ])
  for (width, height) in windows {
    tab.resize(width, height)
    wait(2s)
    before = tab.bounding_boxes(css("#knot-0-0 rect, .tag"))
    tab.press("h")
    expect_clear_marks(tab, 11.0)
    expect tab.bounding_boxes(css("#knot-0-0 rect, .tag")) == before
    expect not tab.overflows_horizontally(css("html"))

    // A refusal takes the hint down.
    tab.press_in(css("#knot-5-0"), "enter")
    expect tab.count(css(".mark")) == 0
  }
}

// Presses a mark toward its left side, where it lies over a button.
fn press_through(tab: BrowserTab, mark: Str, button: Str) {
  (top, bottom) = (tab.bounding_box(mark), tab.bounding_box(button))
  tab.point_at(button, top.x + top.width / 4.0 - bottom.x, top.y + top.height * 0.6 - bottom.y)
  tab.pointer_down()
  tab.pointer_up()
}

test "a press on a mark reaches the knot or the tag that's under it" {
  tab = open_bridge("4")
  _ = ask(tab, times: 2)
  press_through(tab, css("#mark-1 .mark"), css("#knot-1-0 rect"))
  expect tab.is_visible("Crossed gold over red after section 2")

  tab.click("Undo")
  _ = ask(tab)
  press_through(tab, css(".tag .must_change"), css(".tag", text: "2–3"))
  expect tags(tab) == ["3–4", "5–6"]
}

test "a medal and a tassel beside the longest title don't move the knots" {
  set_time_limit(120s)
  tab = open_bridge("4")
  tab.resize(each(320, 330, 360), 640)
  before = first_knot(tab)
  tab.click("Remove red over gold after section 2")
  send_and_skip(tab)
  expect honors(tab) == ["Gold", "Tassel"] and first_knot(tab) == before
  expect not tab.overflows_horizontally(css("html"))
}

test "in a 1366 by 640 window, the largest bridge's numbers are 11 pixels, and all is in view" {
  set_time_limit(120s)
  tab = open_bridge("12")
  tab.resize(1366, 640)
  expect tab.bounding_box(css("html")).height <= 640.0
    and not tab.overflows_horizontally(css("html"))

  // A knot is 56 units wide, and the smallest numbers are set at 14.
  expect tab.bounding_box(css("#knot-0-0 rect")).width / 56.0 * 14.0 >= 11.0
  screen = BoundingBox { x: 0.0, y: 0.0, width: 1366.0, height: 640.0 }
  expect tab.bounding_boxes(css(".bench, .details")).all(part => is_inside(part, screen))

  // The procession is seen where it waits, where it stops in mid-span, and on the far bank.
  expect is_procession_in_view(tab)
  lay(tab, passing_cable[..5])
  send_and_skip(tab)
  expect message(tab).starts_with("The llama stops at section 7") and is_procession_in_view(tab)
  put(tab, "white", "gold", 6)
  send_and_skip(tab)
  expect message(tab).starts_with("Everyone is across") and is_procession_in_view(tab)
}

fn is_procession_in_view(tab: BrowserTab) -> Bool {
  scene = tab.bounding_box(css("#scene"))
  members = tab.bounding_boxes(css(".member"))
  members.size == 7 and members.all(member => is_inside(member, scene))
}

test "on a narrow touch screen, Send holds its picture and label, and a tap on Hint is a hint" {
  window = each((320, 568), (360, 740), (375, 667))
  tab = open_bridge("1", window: window, has_touch: true)
  hint = tab.bounding_box("Hint")
  tab.finger_down("Hint", hint.width / 2.0, hint.height / 2.0)
  tab.finger_up()
  expect message(tab) == "Hint: it takes 1 change.{warning}"
  expect is_inside(tab.bounding_box(css(".send svg")), tab.bounding_box("Send the procession"))
  expect not tab.overflows_horizontally(css("html, .send"))
}

// Checks that each control that matches is in the window, holds its label and takes its own
// presses.
fn expect_pressable(tab: BrowserTab, controls: [Text], least_size: F64) {
  for control in controls {
    expect not tab.overflows_horizontally(control)
    area = tab.bounding_box(control)
    expect min(area.width, area.height) >= least_size
    if tab.is_disabled(control) { continue }

    // This fails if anything else is at that point, or if it can't be scrolled to.
    for x in [3.0, area.width - 3.0] { tab.point_at(control, x, area.height / 2.0) }
  }
}

// A target for each element that matches. They have to share a parent.
fn each_of(tab: BrowserTab, selector: Str) -> List<Text> {
  List.filled_by(tab.count(css(selector)), at => css(":nth-child({at + 1} of {selector})"))
}

// Checks that all fits, and that each of the controls can be pressed.
fn expect_usable_controls(tab: BrowserTab, has_touch: Bool) {
  buttons = each_of(tab, ".tools > *")
    + [".send", ".onward"].map(name => css(name)).filter(button => tab.is_visible(button))
  expect_pressable(tab, buttons, if has_touch { 44.0 } else { 32.0 })
  expect_all_fits(tab)
}

test "in any window, by touch or mouse, each button and message is whole, and gets its presses" {
  set_time_limit(120s)
  (window, has_touch) = (each(windows), each(false, true))
  tab = open_bridge("12", window: window, has_touch: has_touch)
  tab.set_frame_rate(2)
  expect_pressable(tab, each_of(tab, ".stop"), 22.0)
  expect_pressable(tab, ["Wild gorge", "How to play"], 32.0)

  lay(tab, wordy_cable)
  tab.press_in(css("#knot-9-0"), "end")
  expect working(tab).ends_with("and every cord")
  expect_pressable(tab, each_of(tab, ".tag"), 32.0)
  expect_usable_controls(tab, has_touch)
  tab.press("p")
  expect_usable_controls(tab, has_touch)

  // A pass adds a button, and the longest kind of hint comes beside it.
  tab.click("Start over")
  lay(tab, passing_cable)
  send_and_skip(tab)
  expect ask(tab).ends_with("can stay.{warning}") and tab.is_visible("Find a new gorge")
  expect_usable_controls(tab, has_touch)

  // The longest praise comes beside either of the buttons that lead on.
  tab.click("Remove green over gold after section 10")
  send_and_skip(tab)
  expect message(tab).ends_with("The tassel is yours.") and tab.is_visible("Find a new gorge")
  expect_usable_controls(tab, has_touch)
  tab.visit("/?bridge=4")
  tab.click(css(".tag", text: "2–3"))
  send_and_skip(tab)
  expect message(tab).ends_with("The tassel is yours.") and tab.is_visible("Next bridge")
  expect_usable_controls(tab, has_touch)

  tab.click("Wild gorge")
  wait(1s)
  expect_pressable(tab, each_of(tab, "[role=menuitem]"), 24.0)
  tab.press("escape")
  tab.click("How to play")
  wait(1s)
  expect not tab.overflows_horizontally(css("dialog"))
  expect_pressable(tab, ["Back to the bridge"], if has_touch { 44.0 } else { 32.0 })
}

test "however a phone is scrolled, nothing slides over the message or the buttons at its foot" {
  set_time_limit(120s)
  (width, height) = each((320, 568), (390, 800), (768, 1024))
  tab = open_bridge("12", window: (width, height))
  tab.set_frame_rate(2)
  lay(tab, wordy_cable)

  // A test's press would scroll until its target was clear, so the pointer rests while the page
  // moves.
  for part in [".message", ".tools > :last-child", ".send"] {
    tab.scroll_by(css("html"), 0.0, 5000.0)
    tab.hover(css(part))
    for _ in 0..10 {
      tab.scroll_by(css("html"), 0.0, -20.0)
      wait(1s)
      expect tab.count(css("{part}:hover")) == 1
    }
  }
}
