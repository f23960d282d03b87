// Hints, as the page gives them.
import test_tabs { css, role, wait }
import ./helpers/opening { open_bridge }
import ./helpers/playing { ask, follow_hints, put, send_and_skip }
import ./helpers/reading { honors, lit_knots, marks, medals, message, tags, warning }
import ./helpers/storing { store_record }

with test_tabs

test "hints go from how far, to where, to the move, which stays up between its two presses" {
  tab = open_bridge("7")
  put(tab, "blue", "gold", 2)
  expect ask(tab) == "Hint: it takes 3 changes, and 0 of 1 crossing can stay.{warning}"
  expect lit_knots(tab) == 0
  expect ask(tab) == "Hint: the next change is at the joint after section 2."
  expect lit_knots(tab) == 2 and tab.count(css("#knot-1-0 .beacon, #knot-1-1 .beacon")) == 2

  move = "Hint: put gold over blue after section 2."
  for _ in 0..2 { expect ask(tab) == move and lit_knots(tab) == 1 }
  tab.click(css(".beacon"))
  expect tags(tab).is_empty() and message(tab) == move
  tab.click(css(".beacon"))
  expect tab.is_visible("Crossed gold over blue after section 2")
  expect not message(tab).starts_with("Hint") and lit_knots(tab) == 0
  expect ask(tab) == "Hint: it takes 2 changes, and 1 of 1 crossing can stay."
}

test "a press at the next change's joint doesn't turn a lesser hint into the move" {
  tab = open_bridge("3")
  _ = ask(tab, times: each(1, 2))
  tab.click("Cross red and gold after section 3")
  expect message(tab) == "The red cord doesn't reach the far side." and lit_knots(tab) == 0
}

test "after a refusal, a walk, a reload, or a change that's undone, hints begin again" {
  tab = open_bridge("4")
  _ = ask(tab, times: each(2, 3))
  match each("refusal", "walk", "reload", "undo") {
    "refusal" => tab.click("Cross red and gold after section 1")
    "walk" => send_and_skip(tab)
    "reload" => tab.reload()
    else => {
      tab.click(css(".tag", text: "5–6"))
      tab.click("Undo")
    }
  }

  expect not message(tab).starts_with("Hint") and lit_knots(tab) == 0
  expect ask(tab) == "Hint: it takes 1 change, and 2 of 3 crossings can stay."
}

test "a double click, a held H or a held Enter goes one degree only" {
  tab = open_bridge("4")
  tab.focus(role(:button, "Hint"))
  if each(none, some("h"), some("enter"), some("space")) is some(key) {
    tab.key_down(key)
    for _ in 0..3 { tab.key_repeat(key) }
    tab.key_up(key)
  } else {
    tab.double_click(role(:button, "Hint"))
  }

  expect message(tab) == "Hint: it takes 1 change, and 2 of 3 crossings can stay.{warning}"
  tab.press("enter")
  expect message(tab) == "Hint: the next change is at the joint after section 2."
}

test "the same cable is farther from gold than from a pass" {
  tab = open_bridge("8")
  expect ask(tab) == "Hint: it takes 3 changes, and 2 of 4 crossings can stay.{warning}"
  follow_hints(tab)
  send_and_skip(tab)
  tab.click("Start over")
  expect ask(tab) == "Hint for gold: it takes 4 changes, and 1 of 4 crossings can stay."
}

test "once a bridge has a medal, hints lead to gold, even from a cable that passes" {
  tab = open_bridge("6")
  put(tab, "blue", "green", 2)
  put(tab, "green", "gold", 3)
  put(tab, "green", "red", 4)
  expect message(tab) == "Every section holds, and every cord reaches." and tab.is_disabled("Hint")
  tab.click("Send the procession")
  expect tab.is_disabled("Hint")
  tab.click("Skip the walk")
  expect message(tab) == "Everyone is across, on 3 crossings! It can be done with 2."

  expect ask(tab) == "Hint for gold: it takes 3 changes, and 1 of 3 crossings can stay.{warning}"
  expect ask(tab) == "Hint for gold: the next change is at the joint after section 3."
  expect lit_knots(tab) == 3
  expect ask(tab) == "Hint for gold: remove the crossing after section 3."
  tab.click("Remove green over gold after section 3, must change")
  expect tab.count(css(".weak")) > 0
  expect ask(tab) == "Hint for gold: it takes 2 changes, and 1 of 2 crossings can stay."
  expect ask(tab, times: 2) == "Hint for gold: remove the crossing after section 4."
  tab.click(css(".tag", text: "4–5"))

  expect ask(tab) == "Hint for gold: it takes 1 change, and 1 of 1 crossing can stay."
  follow_hints(tab)
  expect tags(tab).size == 2 and tab.is_disabled("Hint")
  send_and_skip(tab)
  expect medals(tab) == ([], ["6"]) and message(tab).ends_with("Nobody could use fewer.")
  expect honors(tab) == ["Gold"]
}

test "Hint and its key are off during the walk" {
  tab = open_bridge("3")
  tab.click("Send the procession")
  tab.press("h")
  tab.press("h")
  expect message(tab) == "The procession sets out…" and lit_knots(tab) == 0
  expect tab.is_disabled("Hint")
  wait(10s)
  expect message(tab) == "The llama stops at section 4: it bears 11 and needs 15."
  expect ask(tab) == "Hint: it takes 1 change.{warning}"
}

test "a hint goes when a medal from another tab changes the aim" {
  tab = open_bridge("3")
  tab.click("Hint")
  store_record(tab, `{"bests":{"3":2}}`)
  expect message(tab) == "1 section is too weak."
  expect ask(tab) == "Hint for gold: it takes 1 change.{warning}"
}

test "a move that's worked out again after its first press may go to another knot" {
  tab = open_bridge("6")
  put(tab, "blue", "green", 1)
  expect ask(tab, times: 3) == "Hint: remove the crossing after section 1."
  tab.click(css(".beacon"))
  expect tab.is_visible("Crossed green over blue after section 1, can stay")
  expect marks(tab) == ([1], [])
  expect message(tab) == "Hint: put blue over green after section 2." and lit_knots(tab) == 1
  expect tab.name_of(css(".knot:has(.beacon)")) == "Cross green and blue after section 2"
}

test "a hint lights its knot, and stays up until it has been followed" {
  tab = open_bridge("3")
  expect ask(tab, times: 3) == "Hint: put gold over red after section 3."
  tab.click(css(".beacon"))
  expect message(tab) == "Hint: put gold over red after section 3."
  tab.click("Crossed red over gold after section 3, must change")
  expect message(tab) == "Every section holds, and every cord reaches."
  expect tab.count(css(".beacon")) == 0 and tab.is_disabled("Hint")
}

test "a hint goes if the first of its two presses already makes the cable pass" {
  tab = open_bridge("1")
  for joint in [0, 1, 1] { tab.click(css("#knot-{joint}-0")) }
  expect ask(tab, times: 3) == "Hint: remove the crossing after section 1."
  tab.click(css(".beacon"))
  expect message(tab) == "Every section holds, and every cord reaches."
  expect tab.count(css(".beacon")) == 0
}

test "a hint goes when the cable is changed elsewhere" {
  tab = open_bridge("3")
  _ = ask(tab, times: 3)
  tab.click("Cross red and gold after section 5")
  expect tab.count(css(".beacon")) == 0
}

test "a hint gives way to a refusal or a walk, and a refusal gives way to a hint" {
  tab = open_bridge("4")
  _ = ask(tab, times: 3)
  tab.click("Cross red and gold after section 1")
  expect message(tab).ends_with("Remove one first.") and tab.count(css(".beacon")) == 0
  expect ask(tab, times: 3) == "Hint: remove the crossing after section 2."
  send_and_skip(tab)
  expect message(tab).starts_with("The llama stops") and tab.count(css(".beacon")) == 0
}

test "pressing where the hints point solves every bridge of the journey" {
  set_time_limit(120s)
  tab = open_bridge("{each(1..=12)}")
  follow_hints(tab)
  expect message(tab) == "Every section holds, and every cord reaches."
}
