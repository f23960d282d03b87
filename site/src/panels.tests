// The message and the buttons: what they say, that they fit, and that they get their presses.
import test_tabs { BrowserTab, css, wait }
import ./helpers/opening { open_bridge }
import ./helpers/playing { ask, lay, send_and_skip }
import ./helpers/reading { message, warning, working }
import ./helpers/windows { expect_all_fits, is_inside, passing_cable, windows, wordy_cable }

with test_tabs

// What the main button reads, and what a screen reader calls it.
fn main_button(tab: BrowserTab, selector: Str) -> (Text, Text) {
  (tab.texts(css(selector)).join(""), tab.name_of(css(selector)))
}

// Checks that each control that matches is in the window, holds its label and takes its own
// presses.
fn expect_pressable(tab: BrowserTab, controls: [Text], least_size: F64) {
  for control in controls {
    expect not tab.overflows_horizontally(control)
    area = tab.bounding_box(control)
    expect min(area.width, area.height) >= least_size
    if tab.is_disabled(control) { continue }

    // This fails if anything else is at that point, or if it can't be scrolled to.
    for x in [3.0, area.width - 3.0] { tab.point_at(control, x, area.height / 2.0) }
  }
}

// A target for each element that matches. They have to share a parent.
fn each_of(tab: BrowserTab, selector: Str) -> List<Text> {
  List.filled_by(tab.count(css(selector)), at => css(":nth-child({at + 1} of {selector})"))
}

// Checks that all fits, and that each of the controls can be pressed.
fn expect_usable_controls(tab: BrowserTab, has_touch: Bool) {
  buttons = each_of(tab, ".tools > *")
    + [".send", ".onward"].map(name => css(name)).filter(button => tab.is_visible(button))
  expect_pressable(tab, buttons, if has_touch { 44.0 } else { 32.0 })
  expect_all_fits(tab)
}

test "the message counts weak sections apart from cords that fall short" {
  expect message(open_bridge("8"))
    == "3 sections are too weak. The blue cord doesn't reach the far side."

  tab = open_bridge("3")
  tab.click("Cross red and gold after section 5")
  tab.click("Cross gold and blue after section 1")
  tab.click("Crossed gold over blue after section 1")
  expect message(tab).ends_with("The red and blue cords don't reach the far side.")
}

test "up to 440 pixels wide, the main button has a short label, and keeps its whole name" {
  tab = open_bridge("1", window: (440, 800), has_touch: true)
  tab.set_frame_rate(2)
  expect main_button(tab, ".send") == ("Send", "Send the procession")
  tab.tap("Cross red and gold after section 1")
  tab.tap("Send the procession")
  expect main_button(tab, ".send") == ("Skip", "Skip the walk")
  wait(10s)
  expect main_button(tab, ".onward") == ("Next", "Next bridge") and not tab.is_visible(css(".send"))
  tab.resize(441, 800)
  expect main_button(tab, ".onward") == ("Next bridge", "Next bridge")
}

test "on a narrow touch screen, Send holds its picture and label, and a tap on Hint is a hint" {
  window = each((320, 568), (360, 740), (375, 667))
  tab = open_bridge("1", window: window, has_touch: true)
  hint = tab.bounding_box("Hint")
  tab.finger_down("Hint", hint.width / 2.0, hint.height / 2.0)
  tab.finger_up()
  expect message(tab) == "Hint: it takes 1 change.{warning}"
  expect is_inside(tab.bounding_box(css(".send svg")), tab.bounding_box("Send the procession"))
  expect not tab.overflows_horizontally(css("html, .send"))
}

test "in any window, by touch or mouse, each button and message is whole, and gets its presses" {
  set_time_limit(120s)
  (window, has_touch) = (each(windows), each(false, true))
  tab = open_bridge("12", window: window, has_touch: has_touch)
  tab.set_frame_rate(2)
  expect_pressable(tab, each_of(tab, ".stop"), 22.0)
  expect_pressable(tab, ["Wild gorge", "How to play"], 32.0)

  lay(tab, wordy_cable)
  tab.press_in(css("#knot-9-0"), "end")
  expect working(tab).ends_with("and every cord")
  expect_pressable(tab, each_of(tab, ".tag"), 32.0)
  expect_usable_controls(tab, has_touch)
  tab.press("p")
  expect_usable_controls(tab, has_touch)

  // A pass adds a button, and the longest kind of hint comes beside it.
  tab.click("Start over")
  lay(tab, passing_cable)
  send_and_skip(tab)
  expect ask(tab).ends_with("can stay.{warning}") and tab.is_visible("Find a new gorge")
  expect_usable_controls(tab, has_touch)

  // The longest praise comes beside either of the buttons that lead on.
  tab.click("Remove green over gold after section 10")
  send_and_skip(tab)
  expect message(tab).ends_with("The tassel is yours.") and tab.is_visible("Find a new gorge")
  expect_usable_controls(tab, has_touch)
  tab.visit("/?bridge=4")
  tab.click(css(".tag", text: "2–3"))
  send_and_skip(tab)
  expect message(tab).ends_with("The tassel is yours.") and tab.is_visible("Next bridge")
  expect_usable_controls(tab, has_touch)

  tab.click("Wild gorge")
  wait(1s)
  expect_pressable(tab, each_of(tab, "[role=menuitem]"), 24.0)
  tab.press("escape")
  tab.click("How to play")
  wait(1s)
  expect not tab.overflows_horizontally(css("dialog"))
  expect_pressable(tab, ["Back to the bridge"], if has_touch { 44.0 } else { 32.0 })
}

test "however a phone is scrolled, nothing slides over the message or the buttons at its foot" {
  set_time_limit(120s)
  (width, height) = each((320, 568), (390, 800), (768, 1024))
  tab = open_bridge("12", window: (width, height))
  tab.set_frame_rate(2)
  lay(tab, wordy_cable)

  // A test's press would scroll until its target was clear, so the pointer rests while the page
  // moves.
  for part in [".message", ".tools > :last-child", ".send"] {
    tab.scroll_by(css("html"), 0.0, 5000.0)
    tab.hover(css(part))
    for _ in 0..10 {
      tab.scroll_by(css("html"), 0.0, -20.0)
      wait(1s)
      expect tab.count(css("{part}:hover")) == 1
    }
  }
}
