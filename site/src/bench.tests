// The lanes and gauges that the workbench shows.
import test_tabs { css }
import ./helpers/opening { open_bridge }
import ./helpers/reading { strengths, units, weak_sections }

with test_tabs

test "the bench shows each cord, each lane's share, and each section's strength and load" {
  tab = open_bridge("3")
  expect units(tab, "red", "bearing") == "334134" and units(tab, "red", "spare") == ""
  expect units(tab, "gold", "bearing") == "444344" and units(tab, "gold", "spare") == "4"
  expect tab.texts(css(".share")) == ["×2", "×1", "×2"]
  expect strengths(tab) == "16 16 18 11 16 18"
  expect tab.texts(css(".load")) == [14, 14, 15, 15, 14, 14].map(load => "needs {load}")
  expect weak_sections(tab) == "4"
}

test "a gauge's bar reaches its notch, at 44, when the section just meets its load" {
  tab = open_bridge("1")
  expect tab.attribute(css(".weak .filled"), "width") == "17.6"
  tab.click("Cross red and gold after section 1")
  expect tab.count(css(`.filled[width="44"]`)) == 2
}
