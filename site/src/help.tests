// The help, and the shortcuts that it lists.
import test_tabs { css }
import ./helpers/opening { open_bridge }
import ./helpers/reading { message, tags }

with test_tabs

test "the shortcuts do what the help says, with nothing in focus" {
  tab = open_bridge("1")
  for _ in 0..3 { tab.press("h") }
  expect message(tab).starts_with("Hint:")
  tab.click(css(".beacon"))
  tab.press("ctrl+z")
  expect tags(tab).is_empty()
  tab.press("ctrl+shift+z")
  expect tags(tab).size == 1
  tab.press("p")
  expect message(tab) == "The procession sets out…"
}

test "the help opens and closes, and keeps its keys from the game" {
  tab = open_bridge("1")
  tab.press("?")
  tab.press("p")
  tab.click("Back to the bridge")
  expect message(tab) == "1 section is too weak."

  tab.click("How to play")
  expect tab.is_visible("Back to the bridge")
  tab.press("escape")
  expect not tab.is_visible("Back to the bridge")
}
