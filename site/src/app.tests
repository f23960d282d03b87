import test_tabs { css }
import ./reading { message, open_bridge, tags, strengths, units, weak_sections }

with test_tabs

test "the bench shows each cord, each lane's share, and each section's strength and load" {
  tab = open_bridge("3")
  expect units(tab, "red", "bearing") == "334134" and units(tab, "red", "spare") == ""
  expect units(tab, "gold", "bearing") == "444344" and units(tab, "gold", "spare") == "4"
  expect tab.texts(css(".share")) == ["×2", "×1", "×2"]
  expect strengths(tab) == "16 16 18 11 16 18"
  expect tab.texts(css(".load")) == [14, 14, 15, 15, 14, 14].map(load => "needs {load}")
  expect weak_sections(tab) == "4"
}

test "an address that names no bridge says so, and leads back" {
  tab = open_bridge("99")
  expect tab.is_visible("There's no bridge at this address.")
  tab.click("Back to the journey")
  expect tab.is_visible("The First Twist")
}

test "the shortcuts do what the help says, with nothing in focus" {
  tab = open_bridge("1")
  tab.press("h")
  expect message(tab).starts_with("Hint:")
  tab.click(css(".beacon"))
  tab.press("ctrl+z")
  expect tags(tab).is_empty()
  tab.press("ctrl+shift+z")
  expect tags(tab).size == 1
  tab.press("p")
  expect message(tab) == "The procession sets out…"
}

test "the help opens and closes, and keeps its keys from the game" {
  tab = open_bridge("1")
  tab.press("?")
  tab.press("p")
  tab.click("Back to the bridge")
  expect message(tab) == "1 section is too weak."

  tab.click("How to play")
  expect tab.is_visible("Back to the bridge")
  tab.press("escape")
  expect not tab.is_visible("Back to the bridge")
}
