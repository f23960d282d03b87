import test_tabs { css }
import ./helpers/opening { open_bridge }

with test_tabs

test "the bridge in the picture frays at each weak section, and lacks a cord that falls short" {
  tab = open_bridge("3")
  expect tab.count(css(".strand.dye-red")) == 6
  expect tab.attribute(css(".fraying"), "transform") == "translate(846.7 250.7)"

  tab.click("Cross red and gold after section 3")
  expect tab.count(css(".strand.dye-red")) == 5
  expect tab.attribute(css(".fraying"), "transform") == "translate(1033.3 220.1)"

  tab.click("Crossed red over gold after section 3")
  expect tab.count(css(".fraying")) == 0
}

test "a strand of the deck is as thick as its unit is strong" {
  tab = open_bridge("3")
  expect tab.count(css(`.strand.dye-red[stroke-width="1.05"]`)) == 1
  expect tab.count(css(`.strand.dye-blue[stroke-width="2.55"]`)) == 6
}
