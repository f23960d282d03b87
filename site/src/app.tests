import test_tabs { css, wait }
import ./helpers/opening { open_bridge }
import ./helpers/reading { message, weak_sections }

with test_tabs

test "the README's example wins the first bridge" {
  tab = open_bridge("1")
  tab.set_frame_rate(2)
  expect message(tab) == "1 section is too weak." and weak_sections(tab) == "3"
  tab.click(css("#knot-0-0"))
  expect tab.is_visible("Crossed red over gold after section 1")
  expect message(tab) == "Every section holds, and every cord reaches."
  tab.click("Send the procession")
  wait(10s)
  expect message(tab)
    == "Everyone is across, on 1 crossing! Nobody could use fewer. The tassel is yours."
}

test "an address that names no bridge says so, and leads back" {
  tab = open_bridge("99")
  expect tab.is_visible("There's no bridge at this address.")
  tab.click("Back to the journey")
  expect tab.is_visible("The First Twist")
}

test "no run of presses and reloads breaks the page" {
  set_time_limit(120s)
  open_bridge(each("1", "4")).run_random_steps(60)
}
