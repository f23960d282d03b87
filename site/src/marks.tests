// The marks that show which crossings can stay.
import test_tabs { BrowserTab, css, wait }
import ./helpers/opening { open_bridge }
import ./helpers/playing { ask, lay, put, send_and_skip }
import ./helpers/reading { honors, lit_knots, marks, message, runs_down, tags, warning }
import ./helpers/storing { store_record }
import ./helpers/windows { windows }
import ./levels
import ./model { any_plan, over }
import ./rope { Rope }
import ./route

with test_tabs

// Checks that there's a mark on each crossing and each tag, big enough to see and off every number.
fn expect_clear_marks(tab: BrowserTab, least_width: F64) {
  var numbers = tab.bounding_boxes(css(".unit circle, .bench text, .tag span, .tally"))

  // Where the cable runs down the page, the sum is meant to float over it and its marks.
  if not runs_down(tab) { numbers.push(tab.bounding_box(css(".working"))) }
  shown = tab.bounding_boxes(css(".mark"))
  expect shown.size == 2 * tab.count(css(".tag"))
  for mark in shown {
    expect mark.width >= least_width and not numbers.any(number => number.overlaps(mark))
  }
}

// Presses a mark toward its left side, where it lies over a button.
fn press_through(tab: BrowserTab, mark: Str, button: Str) {
  (top, bottom) = (tab.bounding_box(mark), tab.bounding_box(button))
  tab.point_at(button, top.x + top.width / 4.0 - bottom.x, top.y + top.height * 0.6 - bottom.y)
  tab.pointer_down()
  tab.pointer_up()
}

test "bridge 8's marks stay through the move, and go with a change or a reload" {
  tab = open_bridge("8")
  expect ask(tab, times: 2) == "Hint: the next change is at the joint after section 3."
  expect lit_knots(tab) == 3 and marks(tab) == ([1, 5], [3, 7])
  expect ask(tab) == "Hint: remove the crossing after section 3."
  expect marks(tab) == ([1, 5], [3, 7])

  tab.click(css(".tag", text: "3–4"))
  expect not message(tab).starts_with("Hint") and marks(tab) == ([], [])
  expect ask(tab) == "Hint: it takes 2 changes, and 2 of 3 crossings can stay."
  expect marks(tab) == ([1, 5], [7])
  expect ask(tab) == "Hint: the next change is at the joint after section 4."
  expect marks(tab) == ([1, 5], [7])
  tab.reload()
  expect tags(tab).size == 3 and marks(tab) == ([], [])
}

test "a crossing that only needs flipping must change, and its mark goes when it does" {
  tab = open_bridge("7")
  put(tab, "blue", "gold", 2)
  move = "Hint: put gold over blue after section 2."
  expect ask(tab, times: 3) == move and marks(tab) == ([], [2])
  tab.click(css(".beacon"))
  expect tags(tab).is_empty() and message(tab) == move and marks(tab) == ([], [])
}

test "the first of a move's two presses makes a crossing that must change" {
  tab = open_bridge("3")
  expect ask(tab, times: 3) == "Hint: put gold over red after section 3."
  expect marks(tab) == ([], [])
  tab.click(css(".beacon"))
  expect marks(tab) == ([], [3])
  tab.click(css(".beacon"))
  expect marks(tab) == ([], [])
}

test "marks go by gold once there's a medal, and a walk takes them down" {
  tab = open_bridge("6")
  put(tab, "blue", "green", 2)
  put(tab, "green", "gold", 3)
  put(tab, "green", "red", 4)
  send_and_skip(tab)
  expect ask(tab, times: 2).starts_with("Hint for gold:") and marks(tab) == ([2], [3, 4])
  tab.click("Send the procession")
  expect marks(tab) == ([], [])
}

test "once the tassel is earned, a first hint has marks" {
  tab = open_bridge("4")
  tab.click("Remove red over gold after section 2")
  send_and_skip(tab)
  tab.click("Start over")
  expect ask(tab) == "Hint for gold: it takes 1 change, and 2 of 3 crossings can stay."
  expect marks(tab) == ([3, 5], [2])
  tab.click(css(".tag", text: "2–3"))
  expect tags(tab) == ["3–4", "5–6"] and marks(tab) == ([], [])
}

test "while the tassel is at stake, a first hint shows no place, and is still free" {
  tab = open_bridge("4")
  expect ask(tab) == "Hint: it takes 1 change, and 2 of 3 crossings can stay.{warning}"
  expect marks(tab) == ([], [])
  tab.click("Remove red over gold after section 2")
  send_and_skip(tab)
  expect honors(tab) == ["Gold", "Tassel"]
}

test "while the tassel is at stake, a first hint has marks only if they're all ticks" {
  tab = open_bridge("7")
  put(tab, "blue", "gold", 2)
  expect ask(tab).ends_with("0 of 1 crossing can stay.{warning}") and marks(tab) == ([], [])
  tab.click(css(".tag"))
  put(tab, "gold", "blue", 2)
  expect ask(tab).ends_with("1 of 1 crossing can stay.{warning}") and marks(tab) == ([2], [])
}

test "a first hint gets its marks when another tab gives up the tassel" {
  (tab, other) = (open_bridge("4"), open_bridge("4"))
  _ = ask(tab)
  expect marks(tab) == ([], [])
  _ = ask(other, times: 2)
  expect marks(tab) == ([3, 5], [2])
}

test "with the storage full, marks come as they otherwise would" {
  tab = open_bridge("8")
  tab.set_storage_full(true)
  _ = ask(tab, times: 2)
  expect marks(tab) == ([1, 5], [3, 7])
  tab.click(css(".tag", text: "3–4"))
  _ = ask(tab)
  expect marks(tab) == ([1, 5], [7])
}

test "a screen reader hears a mark with its crossing" {
  tab = open_bridge("4")
  _ = ask(tab, times: 2)
  expect tab.name_of(css("#knot-1-0")) == "Crossed red over gold after section 2, must change"
  expect tab.name_of(css("#knot-2-1")) == "Crossed blue over red after section 3, can stay"
  expect tab.name_of(css("#knot-1-1")) == "Cross gold and blue after section 2"
  expect tab.name_of(css(".tag", text: "2–3"))
    == "Remove red over gold after section 2, must change"
  expect tab.name_of(css(".tag", text: "3–4")) == "Remove blue over red after section 3, can stay"
}

test "however the cords are crossed, no mark touches a number on them" {
  bridge = levels.journey[each(0..12)].start.bridge
  layout = Layout(bridge, each(false, true))
  for seed in 0..20 {
    plan = any_plan(bridge, u32(seed))
    middles = List.filled_by(bridge.lane_count(), number => {
      spine = Rope(bridge.cords[number], route.trace(number, plan), layout).spine
      List.filled_by(bridge.cords[number].size, unit => rope.middle_of(spine, unit))
    })

    for joint, found in plan {
      area = mark_area(layout, joint, found else continue)

      // A number is written on a disc whose radius is 10.
      for middle in middles.flat_map(it => it) {
        across = middle.x - middle.x.clamp(area.x, area.x + area.width)
        down = middle.y - middle.y.clamp(area.y, area.y + area.height)
        expect across.hypot(down) > 10.0
      }
    }
  }
}

test "on a phone, bridge 8's marks hide no number, and go with a refusal" {
  tab = open_bridge("8")
  tab.resize(390, 800)
  _ = ask(tab, times: 2)
  wait(1s)
  expect marks(tab) == ([1, 5], [3, 7])
  expect_clear_marks(tab, 14.0)
  tab.click(css("#knot-1-0"))
  expect message(tab) == "This bridge allows 4 crossings. Remove one first."
  expect marks(tab) == ([], [])
}

test "in any window, marks can be seen, hide no number and move no knot or tag" {
  set_time_limit(120s)
  tab = open_bridge("12")
  tab.set_frame_rate(2)
  store_record(tab, `{"tassels":{"12":"given_up"}}`)

  // A number is nearest to a mark where one crossing follows another, with the other cord on top.
  lay(tab, [
    over(2, 1), over(2, 1), over(3, 2), none, none, none, none, none, over(3, 4), over(3, 4),
  ])
  for (width, height) in windows {
    tab.resize(width, height)
    wait(2s)
    before = tab.bounding_boxes(css("#knot-0-0 rect, .tag"))
    tab.press("h")
    expect_clear_marks(tab, 11.0)
    expect tab.bounding_boxes(css("#knot-0-0 rect, .tag")) == before
    expect not tab.overflows_horizontally(css("html"))

    // A refusal takes the hint down.
    tab.press_in(css("#knot-5-0"), "enter")
    expect tab.count(css(".mark")) == 0
  }
}

test "a press on a mark reaches the knot or the tag that's under it" {
  tab = open_bridge("4")
  _ = ask(tab, times: 2)
  press_through(tab, css("#mark-1 .mark"), css("#knot-1-0 rect"))
  expect tab.is_visible("Crossed gold over red after section 2")

  tab.click("Undo")
  _ = ask(tab)
  press_through(tab, css(".tag .must_change"), css(".tag", text: "2–3"))
  expect tags(tab) == ["3–4", "5–6"]
}
