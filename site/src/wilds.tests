import test_tabs { css, open_tab }
import ./reading { follow_hints, message, open_bridge, send_and_skip, strengths }

with test_tabs

test "a wild gorge has the size that its menu item says, and its address gives a friend the same" {
  tab = open_tab("/")
  tab.click("Wild gorge")
  tab.click("Steep: 4 cords, 9 sections")
  expect tab.count(css(".share")) == 4 and tab.count(css(".gauge")) == 9

  friend = open_tab(tab.address(), browser: "friend")
  expect strengths(friend) == strengths(tab)
  expect friend.texts(css(".unit text")) == tab.texts(css(".unit text"))
}

test "a wild gorge can be built, and leads to another of its grade" {
  tab = open_bridge("gentle-12")
  follow_hints(tab)
  send_and_skip(tab)
  expect message(tab).starts_with("Everyone is across")
  tab.click("Find a new gorge")
  expect tab.address().contains("bridge=gentle-") and not tab.is_visible("Gentle Gorge 12")
  tab.back()
  expect tab.is_visible("Gentle Gorge 12")
}

test "the journey's last bridge leads to a fearsome gorge" {
  tab = open_bridge("12")
  follow_hints(tab)
  send_and_skip(tab)
  tab.click("Find a new gorge")
  expect tab.address().contains("bridge=fearsome-")
}
