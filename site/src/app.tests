import test_tabs { css }
import ./helpers/opening { open_bridge }
import ./helpers/reading { runs_down, strengths, tags, units, weak_sections }

with test_tabs

test "the bench shows each cord, each lane's share, and each section's strength and load" {
  tab = open_bridge("3")
  expect units(tab, "red", "bearing") == "334134" and units(tab, "red", "spare") == ""
  expect units(tab, "gold", "bearing") == "444344" and units(tab, "gold", "spare") == "4"
  expect tab.texts(css(".share")) == ["×2", "×1", "×2"]
  expect strengths(tab) == "16 16 18 11 16 18"
  expect tab.texts(css(".load")) == [14, 14, 15, 15, 14, 14].map(load => "needs {load}")
  expect weak_sections(tab) == "4"
}

test "an address that names no bridge says so, and leads back" {
  tab = open_bridge("99")
  expect tab.is_visible("There's no bridge at this address.")
  tab.click("Back to the journey")
  expect tab.is_visible("The First Twist")
}

test "on a phone the cable runs down the page, fits its width, and can be played by touch" {
  tab = open_bridge("12", window: (360, 740), has_touch: true)
  expect runs_down(tab) and not tab.overflows_horizontally(css("html"))
  tab.tap("Cross red and gold after section 9")
  expect tags(tab) == ["9–10"]

  // The down arrow follows the cable, whichever way it runs.
  tab.focus("Cross red and gold after section 1")
  tab.press("down")
  expect tab.is_focused("Cross red and gold after section 2")

  tab.resize(1280, 720)
  expect not runs_down(tab) and tags(tab) == ["9–10"]
}

test "a gauge's bar reaches its notch, at 44, when the section just meets its load" {
  tab = open_bridge("1")
  expect tab.attribute(css(".weak .filled"), "width") == "17.6"
  tab.click("Cross red and gold after section 1")
  expect tab.count(css(`.filled[width="44"]`)) == 2
}

test "no run of presses and reloads breaks the page" {
  set_time_limit(120s)
  open_bridge(each("1", "4")).run_random_steps(60)
}

test "in a narrow window the cable runs down, with the sum above it and the buttons at the foot" {
  (width, height) = each((640, 360), (900, 1000))
  tab = open_bridge("12", window: (width, height))
  (cable, bar) = (tab.bounding_box(css(".bench")), tab.bounding_box(css(".controls")))
  sum = tab.bounding_box(css(".working"))
  expect runs_down(tab) and cable.height > cable.width
  expect sum.y + sum.height <= cable.y and (bar.y + bar.height).round() == F64(height)
}

test "in any other window the cable runs across, with the buttons above it and the sum below" {
  (width, height) = each((641, 360), (900, 899), (901, 1000))
  tab = open_bridge("12", window: (width, height))
  (cable, bar) = (tab.bounding_box(css(".bench")), tab.bounding_box(css(".controls")))
  sum = tab.bounding_box(css(".working"))
  expect not runs_down(tab) and cable.width > cable.height
  expect bar.y + bar.height <= cable.y and cable.y + cable.height <= sum.y
}
