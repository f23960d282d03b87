// None of these tests waits, so whatever they see has happened at once.
import test_tabs { css }
import ./helpers/opening { open_bridge }
import ./helpers/reading { frail_patch, medals, message }

with test_tabs

test "only with reduced motion does a thin patch jump straight to its new place" {
  is_reduced = each(true, false)
  tab = open_bridge("3", is_motion_reduced: is_reduced)
  tab.click("Cross red and gold after section 1")
  expect (frail_patch(tab) == (some("386"), some("115"))) == is_reduced
}

test "with reduced motion, the procession is at the flag or across as soon as it's sent" {
  tab = open_bridge("1", is_motion_reduced: true)
  leader = css(".member:first-child")
  tab.click("Send the procession")
  expect message(tab) == "The llama stops at section 3: it bears 4 and needs 10."
  expect tab.texts(css(".flag")) == ["3"]
  expect tab.attribute(leader, "transform") == "translate(728 249)"

  tab.click("Cross red and gold after section 1")
  tab.click("Send the procession")
  expect message(tab)
    == "Everyone is across, on 1 crossing! Nobody could use fewer. The tassel is yours."
  expect tab.attribute(leader, "transform") == "translate(1376 206)"
  expect medals(tab) == ([], ["1"])
}

test "asking for reduced motion takes effect without a reload" {
  tab = open_bridge("1")
  tab.set_reduced_motion(true)
  tab.click("Send the procession")
  expect tab.texts(css(".flag")) == ["3"]
}

test "on a phone, sending the procession brings the gorge into view, with or without motion" {
  tab = open_bridge("12", is_motion_reduced: each(true, false))
  tab.resize(360, 740)
  tab.click("Cross red and gold after section 10")
  expect tab.bounding_box(css("#scene")).y < -100.0
  tab.click("Send the procession")
  expect tab.bounding_box(css("#scene")).y >= 0.0
}
