// The sum that's written out, and which section it's for.
import random
import test_tabs { BrowserTab, css, wait }
import ./helpers/opening { open_bridge }
import ./helpers/playing { put }
import ./helpers/reading { message, runs_down, tags, working }

with test_tabs

type Choosing = pointing | clicking | arrows

type Ending = watched | skipped | reduced_motion

// Chooses any section but the first, and checks that its sum is written out.
fn choose(tab: BrowserTab, way: Choosing, number: Int) {
  match way {
    :pointing => tab.hover(css(".ordinal", text: "{number}"))
    :clicking => tab.click(css(".ordinal", text: "{number}"))
    :arrows => {
      tab.focus(css("#knot-{number - 1}-0"))
      tab.press(if runs_down(tab) { "up" } else { "left" })
    }
  }

  expect working(tab).starts_with("Section {number}:")
}

test "the sum is written out for the first weak section, or for the one that's pointed at" {
  tab = open_bridge("3")
  expect working(tab) == "Section 4: 1×2 + 3 + 3×2 = 11, and it needs 15"
  tab.click("Cross red and gold after section 3")
  expect working(tab) == "Section 6: 4×2 + 0 + 3×2 = 14, and it needs 14 and every cord"
  expect tab.texts(css(".working .dye-red")) == ["0"]

  tab.hover(css(".ordinal", text: "5"))
  expect working(tab) == "Section 5: 4×2 + 4 + 3×2 = 18, and it needs 14"
  tab.hover("Undo")
  expect working(tab).starts_with("Section 6:")
}

test "the sum follows the arrows to the section beyond the knot" {
  tab = open_bridge("3")
  tab.focus("Cross red and gold after section 1")
  tab.press("right")
  expect working(tab).starts_with("Section 3:")
}

test "going back from the first knot shows the first section's sum" {
  tab = open_bridge("3")
  tab.press_in("Cross red and gold after section 1", "left")
  expect working(tab) == "Section 1: 3×2 + 4 + 3×2 = 16, and it needs 14"
  expect tab.is_focused("Cross red and gold after section 1")
}

test "the arrows can show every sum that the pointer can, whichever way the cable runs" {
  tab = open_bridge(each("1", "8"))
  (width, onward, back) = each((1280, "right", "left"), (390, "down", "up"))
  tab.resize(width, 800)
  count = tab.count(css(".ordinal"))
  var by_arrows = List<Text>(), by_pointer = List<Text>()
  tab.focus(css("#knot-0-0"))
  for key in List.filled(count, onward) + List.filled(count, back) {
    tab.press(key)
    by_arrows.push(working(tab))
  }

  for number in 1..=count {
    tab.hover(css(".ordinal", text: "{number}"))
    expect working(tab).starts_with("Section {number}:")
    by_pointer.push(working(tab))
  }

  expect by_pointer.filter(sum => not by_arrows.has(sum)) == []
}

test "on a phone, the sum goes to the section where the llama stops, until another is tapped" {
  tab = open_bridge("12", window: (390, 800), has_touch: true)
  tab.set_frame_rate(2)
  tab.tap(css(".ordinal", text: "9"))
  tab.tap("Send the procession")
  wait(10s)
  expect working(tab) == "Section 2: 5×2 + 3 + 2 + 1 + 1×2 = 18, and it needs 19"
  tab.tap(css(".ordinal", text: "9"))
  expect working(tab).starts_with("Section 9:")
}

test "after the arrows, the sum goes to where the llama stops, whether or not it's watched" {
  tab = open_bridge("3")
  tab.focus(css("#knot-0-0"))
  for key in ["right", "left", "p"] { tab.press(key) }
  if each(false, true) { tab.click("Skip the walk") } else { wait(10s) }
  expect working(tab) == "Section 4: 1×2 + 3 + 3×2 = 11, and it needs 15"
}

test "whatever was chosen, a failed walk ends on its section's sum, and any can be chosen again" {
  set_time_limit(120s)
  (way, ending, width) = (each(Choosing.all), each(Ending.all), each(390, 1280))
  var rng = random.new(width + 3 * Int(way) + Int(ending))
  id = "{rng.between(5, 12)}"
  tab = open_bridge(id, window: (width, 800), is_motion_reduced: ending == :reduced_motion)
  tab.set_frame_rate(2)
  for _ in 0..3 {
    number = rng.between(2, tab.count(css(".ordinal")) - 1)
    choose(tab, way, number)
    tab.press("p")
    if ending != :reduced_motion and rng.chance(0.5) { choose(tab, way, number) }
    if ending == :skipped { tab.press_in("Skip the walk", "enter") }
    wait(10s)
    stop = tab.texts(css(".stopped .ordinal")).join("")
    expect message(tab).starts_with("The llama stops at section {stop}:")
    expect working(tab).starts_with("Section {stop}:")
    choose(tab, way, number)
  }
}

test "a walk that passes leaves the sum on the section that was chosen" {
  tab = open_bridge("3", window: (1280, 800))
  tab.set_frame_rate(2)
  put(tab, "gold", "red", 3)
  tab.hover(css("h1"))
  expect tab.is_focused("Crossed gold over red after section 3")
  for key in ["right", "p"] { tab.press(key) }
  wait(10s)
  expect message(tab).starts_with("Everyone is across")
  expect working(tab) == "Section 5: 4×2 + 3 + 3×2 = 17, and it needs 14"
  for key in ["left", "backspace"] { tab.press(key) }
  expect tags(tab).is_empty() and message(tab) == "1 section is too weak."
}
