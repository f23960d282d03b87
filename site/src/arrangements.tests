// Where the parts of the page go, in the arrangements that arrangements.css lists.
import test_tabs { BoundingBox, BrowserTab, css }
import ./helpers/opening { open_bridge }
import ./helpers/playing { lay, put, send_and_skip }
import ./helpers/reading { message, runs_down, tags }
import ./helpers/windows { is_inside, passing_cable }

with test_tabs

fn is_procession_in_view(tab: BrowserTab) -> Bool {
  scene = tab.bounding_box(css("#scene"))
  members = tab.bounding_boxes(css(".member"))
  members.size == 7 and members.all(member => is_inside(member, scene))
}

test "in a narrow window the cable runs down, with the sum above it and the buttons at the foot" {
  (width, height) = each((640, 360), (900, 1000))
  tab = open_bridge("12", window: (width, height))
  (cable, bar) = (tab.bounding_box(css(".bench")), tab.bounding_box(css(".controls")))
  sum = tab.bounding_box(css(".working"))
  expect runs_down(tab) and cable.height > cable.width
  expect sum.y + sum.height <= cable.y and (bar.y + bar.height).round() == F64(height)
}

test "in any other window the cable runs across, with the buttons above it and the sum below" {
  (width, height) = each((641, 360), (900, 899), (901, 1000))
  tab = open_bridge("12", window: (width, height))
  (cable, bar) = (tab.bounding_box(css(".bench")), tab.bounding_box(css(".controls")))
  sum = tab.bounding_box(css(".working"))
  expect not runs_down(tab) and cable.width > cable.height
  expect bar.y + bar.height <= cable.y and cable.y + cable.height <= sum.y
}

test "on a phone the cable runs down the page, fits its width, and can be played by touch" {
  tab = open_bridge("12", window: (360, 740), has_touch: true)
  expect runs_down(tab) and not tab.overflows_horizontally(css("html"))
  tab.tap("Cross red and gold after section 9")
  expect tags(tab) == ["9–10"]

  // The down arrow follows the cable, whichever way it runs.
  tab.focus("Cross red and gold after section 1")
  tab.press("down")
  expect tab.is_focused("Cross red and gold after section 2")

  tab.resize(1280, 720)
  expect not runs_down(tab) and tags(tab) == ["9–10"]
}

test "in a 1366 by 640 window, the largest bridge's numbers are 11 pixels, and all is in view" {
  set_time_limit(120s)
  tab = open_bridge("12")
  tab.resize(1366, 640)
  expect tab.bounding_box(css("html")).height <= 640.0
    and not tab.overflows_horizontally(css("html"))

  // A knot is 56 units wide, and the smallest numbers are set at 14.
  expect tab.bounding_box(css("#knot-0-0 rect")).width / 56.0 * 14.0 >= 11.0
  screen = BoundingBox { x: 0.0, y: 0.0, width: 1366.0, height: 640.0 }
  expect tab.bounding_boxes(css(".bench, .details")).all(part => is_inside(part, screen))

  // The procession is seen where it waits, where it stops in mid-span, and on the far bank.
  expect is_procession_in_view(tab)
  lay(tab, passing_cable[..5])
  send_and_skip(tab)
  expect message(tab).starts_with("The llama stops at section 7") and is_procession_in_view(tab)
  put(tab, "white", "gold", 6)
  send_and_skip(tab)
  expect message(tab).starts_with("Everyone is across") and is_procession_in_view(tab)
}
