import random
import test_tabs { BrowserTab, css, wait }
import ./helpers/opening { open_bridge }
import ./helpers/playing { ask, follow_hints, put, send_and_skip }
import ./helpers/reading { message, runs_down, strengths, tags, working }

with test_tabs

test "undo and redo step through the changes, and a new change ends redo" {
  tab = open_bridge("3")
  expect tab.is_disabled("Undo") and tab.is_disabled("Redo") and tab.is_disabled("Start over")
  tab.click("Cross red and gold after section 3")
  tab.click("Crossed red over gold after section 3")
  tab.click("Undo")
  expect strengths(tab) == "16 16 18 15 18 14"
  tab.click("Redo")
  expect strengths(tab) == "16 16 18 15 17 18"

  tab.click("Undo")
  tab.click("Undo")
  expect tags(tab).is_empty() and tab.is_disabled("Undo")
  tab.click("Cross red and gold after section 1")
  expect tab.is_disabled("Redo")
}

test "starting over brings back the level's own crossings, and can be undone" {
  tab = open_bridge("4")
  tab.click("Remove red over gold after section 2")
  tab.click("Start over")
  expect tags(tab) == ["2–3", "3–4", "5–6"]
  tab.click("Undo")
  expect tags(tab) == ["3–4", "5–6"]
}

test "a refused crossing leaves nothing to undo" {
  tab = open_bridge("4")
  tab.click("Cross red and gold after section 1")
  expect tab.is_disabled("Undo")
}

test "undo takes back a pass, with its bunting" {
  tab = open_bridge("1")
  tab.click("Cross red and gold after section 1")
  send_and_skip(tab)
  tab.click("Undo")
  expect message(tab) == "1 section is too weak." and tab.count(css(".pennant")) == 0
}

test "a hint lights its knot, and stays up until it has been followed" {
  tab = open_bridge("3")
  expect ask(tab, times: 3) == "Hint: put gold over red after section 3."
  tab.click(css(".beacon"))
  expect message(tab) == "Hint: put gold over red after section 3."
  tab.click("Crossed red over gold after section 3, must change")
  expect message(tab) == "Every section holds, and every cord reaches."
  expect tab.count(css(".beacon")) == 0 and tab.is_disabled("Hint")
}

test "a hint goes if the first of its two presses already makes the cable pass" {
  tab = open_bridge("1")
  for joint in [0, 1, 1] { tab.click(css("#knot-{joint}-0")) }
  expect ask(tab, times: 3) == "Hint: remove the crossing after section 1."
  tab.click(css(".beacon"))
  expect message(tab) == "Every section holds, and every cord reaches."
  expect tab.count(css(".beacon")) == 0
}

test "a hint goes when the cable is changed elsewhere" {
  tab = open_bridge("3")
  _ = ask(tab, times: 3)
  tab.click("Cross red and gold after section 5")
  expect tab.count(css(".beacon")) == 0
}

test "a hint gives way to a refusal or a walk, and a refusal gives way to a hint" {
  tab = open_bridge("4")
  _ = ask(tab, times: 3)
  tab.click("Cross red and gold after section 1")
  expect message(tab).ends_with("Remove one first.") and tab.count(css(".beacon")) == 0
  expect ask(tab, times: 3) == "Hint: remove the crossing after section 2."
  send_and_skip(tab)
  expect message(tab).starts_with("The llama stops") and tab.count(css(".beacon")) == 0
}

test "pressing where the hints point solves every bridge of the journey" {
  set_time_limit(120s)
  tab = open_bridge("{each(1..=12)}")
  follow_hints(tab)
  expect message(tab) == "Every section holds, and every cord reaches."
}

test "the sum is written out for the first weak section, or for the one that's pointed at" {
  tab = open_bridge("3")
  expect working(tab) == "Section 4: 1×2 + 3 + 3×2 = 11, and it needs 15"
  tab.click("Cross red and gold after section 3")
  expect working(tab) == "Section 6: 4×2 + 0 + 3×2 = 14, and it needs 14 and every cord"
  expect tab.texts(css(".working .dye-red")) == ["0"]

  tab.hover(css(".ordinal", text: "5"))
  expect working(tab) == "Section 5: 4×2 + 4 + 3×2 = 18, and it needs 14"
  tab.hover("Undo")
  expect working(tab).starts_with("Section 6:")
}

test "on a phone, the sum goes to the section where the llama stops, until another is tapped" {
  tab = open_bridge("12", window: (390, 800), has_touch: true)
  tab.set_frame_rate(2)
  tab.tap(css(".ordinal", text: "9"))
  tab.tap("Send the procession")
  wait(10s)
  expect working(tab) == "Section 2: 5×2 + 3 + 2 + 1 + 1×2 = 18, and it needs 19"
  tab.tap(css(".ordinal", text: "9"))
  expect working(tab).starts_with("Section 9:")
}

test "after the arrows, the sum goes to where the llama stops, whether or not it's watched" {
  tab = open_bridge("3")
  tab.focus(css("#knot-0-0"))
  for key in ["right", "left", "p"] { tab.press(key) }
  if each(false, true) { tab.click("Skip the walk") } else { wait(10s) }
  expect working(tab) == "Section 4: 1×2 + 3 + 3×2 = 11, and it needs 15"
}

type Choosing = pointing | clicking | arrows

// Chooses any section but the first, and checks that its sum is written out.
fn choose(tab: BrowserTab, way: Choosing, number: Int) {
  match way {
    :pointing => tab.hover(css(".ordinal", text: "{number}"))
    :clicking => tab.click(css(".ordinal", text: "{number}"))
    :arrows => {
      tab.focus(css("#knot-{number - 1}-0"))
      tab.press(if runs_down(tab) { "up" } else { "left" })
    }
  }

  expect working(tab).starts_with("Section {number}:")
}

type Ending = watched | skipped | reduced_motion

test "whatever was chosen, a failed walk ends on its section's sum, and any can be chosen again" {
  set_time_limit(120s)
  (way, ending, width) = (each(Choosing.all), each(Ending.all), each(390, 1280))
  var rng = random.new(width + 3 * Int(way) + Int(ending))
  id = "{rng.between(5, 12)}"
  tab = open_bridge(id, window: (width, 800), is_motion_reduced: ending == :reduced_motion)
  tab.set_frame_rate(2)
  for _ in 0..3 {
    number = rng.between(2, tab.count(css(".ordinal")) - 1)
    choose(tab, way, number)
    tab.press("p")
    if ending != :reduced_motion and rng.chance(0.5) { choose(tab, way, number) }
    if ending == :skipped { tab.press_in("Skip the walk", "enter") }
    wait(10s)
    stop = tab.texts(css(".stopped .ordinal")).join("")
    expect message(tab).starts_with("The llama stops at section {stop}:")
    expect working(tab).starts_with("Section {stop}:")
    choose(tab, way, number)
  }
}

test "the message counts weak sections apart from cords that fall short" {
  expect message(open_bridge("8"))
    == "3 sections are too weak. The blue cord doesn't reach the far side."

  tab = open_bridge("3")
  tab.click("Cross red and gold after section 5")
  tab.click("Cross gold and blue after section 1")
  tab.click("Crossed gold over blue after section 1")
  expect message(tab).ends_with("The red and blue cords don't reach the far side.")
}

test "redo takes down the flag of a failed walk, and is saved" {
  tab = open_bridge("1")
  tab.click("Cross red and gold after section 1")
  tab.click("Undo")
  send_and_skip(tab)
  tab.click("Redo")
  expect message(tab) == "Every section holds, and every cord reaches."
  tab.reload()
  expect tags(tab) == ["1–2"]
}

test "a walk that passes leaves the sum on the section that was chosen" {
  tab = open_bridge("3", window: (1280, 800))
  tab.set_frame_rate(2)
  put(tab, "gold", "red", 3)
  tab.hover(css("h1"))
  expect tab.is_focused("Crossed gold over red after section 3")
  for key in ["right", "p"] { tab.press(key) }
  wait(10s)
  expect message(tab).starts_with("Everyone is across")
  expect working(tab) == "Section 5: 4×2 + 3 + 3×2 = 17, and it needs 14"
  for key in ["left", "backspace"] { tab.press(key) }
  expect tags(tab).is_empty() and message(tab) == "1 section is too weak."
}

// What the main button reads, and what a screen reader calls it.
fn main_button(tab: BrowserTab, selector: Str) -> (Text, Text) {
  (tab.texts(css(selector)).join(""), tab.name_of(css(selector)))
}

test "up to 440 pixels wide, the main button has a short label, and keeps its whole name" {
  tab = open_bridge("1", window: (440, 800), has_touch: true)
  tab.set_frame_rate(2)
  expect main_button(tab, ".send") == ("Send", "Send the procession")
  tab.tap("Cross red and gold after section 1")
  tab.tap("Send the procession")
  expect main_button(tab, ".send") == ("Skip", "Skip the walk")
  wait(10s)
  expect main_button(tab, ".onward") == ("Next", "Next bridge") and not tab.is_visible(css(".send"))
  tab.resize(441, 800)
  expect main_button(tab, ".onward") == ("Next bridge", "Next bridge")
}
