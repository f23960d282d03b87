import test_tabs { css, open_tab }
import ./helpers/opening { open_bridge }
import ./helpers/playing { follow_hints, send_and_skip }
import ./helpers/reading { message, strengths, units }
import ./words { dye_of }

with test_tabs

test "a wild gorge has the size that its menu item says, and its address gives a friend the same" {
  tab = open_tab("/")
  tab.click("Wild gorge")
  tab.click("Steep: 4 cords, 9 sections")
  expect tab.count(css(".share")) == 4 and tab.count(css(".gauge")) == 9

  friend = open_tab(tab.address(), browser: "friend")
  expect strengths(friend) == strengths(tab)
  expect friend.texts(css(".unit text")) == tab.texts(css(".unit text"))
}

// gorges.tests pins these in native code. A friend's browser has to work out the same ones.
test "a shared address shows the cords, the loads and the allowance that it always did" {
  (id, cords, loads, allowance) = each(
    ("gentle-12", "13443214 3322144341 54442341", "13 15 16 17 16 15 13", 3),
    ("steep-2041", "525323211 1355235342 44113441433 141245344", "15 17 18 19 20 19 18 17 15", 4),
    (
      "fearsome-99999",
      "3442321245324 215344442252 14351444531 334243433214 42143553313514",
      "18 19 21 22 23 23 23 22 21 19 18",
      5,
    ),
  )

  tab = open_bridge(id)
  for number, cord in cords.words().list() {
    dye = dye_of(number).name
    expect units(tab, dye, "bearing") + units(tab, dye, "spare") == cord
  }

  expect tab.texts(css(".load")).join(" ").replace("needs ", "") == loads
  expect tab.is_visible("0 of {allowance} crossings")
}

test "a wild gorge can be built, and leads to another of its grade" {
  tab = open_bridge("gentle-12")
  follow_hints(tab)
  send_and_skip(tab)
  expect message(tab).starts_with("Everyone is across")
  tab.click("Find a new gorge")
  expect tab.address().contains("bridge=gentle-") and not tab.is_visible("Gentle Gorge 12")
  tab.back()
  expect tab.is_visible("Gentle Gorge 12")
}

test "the journey's last bridge leads to a fearsome gorge" {
  tab = open_bridge("12")
  follow_hints(tab)
  send_and_skip(tab)
  tab.click("Find a new gorge")
  expect tab.address().contains("bridge=fearsome-")
}

test "a gorge's number may have zeros in front, and is still the same gorge" {
  tab = open_bridge("gentle-007")
  expect tab.title() == "Gentle Gorge 7 · Twist the Grass Cable"
  tab.click("Cross red and gold after section 1")
  tab.visit("/?bridge=gentle-7")
  expect tab.is_visible("Crossed red over gold after section 1")
}
