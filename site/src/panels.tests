import test_tabs { BrowserTab, css, wait }
import ./helpers/opening { open_bridge }
import ./helpers/reading { message }

with test_tabs

// What the main button reads, and what a screen reader calls it.
fn main_button(tab: BrowserTab, selector: Str) -> (Text, Text) {
  (tab.texts(css(selector)).join(""), tab.name_of(css(selector)))
}

test "the message counts weak sections apart from cords that fall short" {
  expect message(open_bridge("8"))
    == "3 sections are too weak. The blue cord doesn't reach the far side."

  tab = open_bridge("3")
  tab.click("Cross red and gold after section 5")
  tab.click("Cross gold and blue after section 1")
  tab.click("Crossed gold over blue after section 1")
  expect message(tab).ends_with("The red and blue cords don't reach the far side.")
}

test "up to 440 pixels wide, the main button has a short label, and keeps its whole name" {
  tab = open_bridge("1", window: (440, 800), has_touch: true)
  tab.set_frame_rate(2)
  expect main_button(tab, ".send") == ("Send", "Send the procession")
  tab.tap("Cross red and gold after section 1")
  tab.tap("Send the procession")
  expect main_button(tab, ".send") == ("Skip", "Skip the walk")
  wait(10s)
  expect main_button(tab, ".onward") == ("Next", "Next bridge") and not tab.is_visible(css(".send"))
  tab.resize(441, 800)
  expect main_button(tab, ".onward") == ("Next bridge", "Next bridge")
}
