import test_tabs
import ./helpers/opening { open_bridge }

with test_tabs

test "an address that names no bridge says so, and leads back" {
  tab = open_bridge("99")
  expect tab.is_visible("There's no bridge at this address.")
  tab.click("Back to the journey")
  expect tab.is_visible("The First Twist")
}

test "no run of presses and reloads breaks the page" {
  set_time_limit(120s)
  open_bridge(each("1", "4")).run_random_steps(60)
}
