import test_tabs { BrowserTab, css, wait }
import ./helpers/opening { open_bridge }
import ./helpers/playing { send_and_skip }
import ./helpers/reading { message }

with test_tabs

// How far across the picture each member is. The bridge runs from 520 to 1080.
fn member_x(tab: BrowserTab, which: Str) -> F64 {
  transform = tab.attribute(css(".member:{which}"), "transform") else panic("there's no transform")
  (x, _) = (transform.strip_prefix("translate(") else "").cut(' ')
  x.to_float() else panic("the transform has another form")
}

test "the procession crosses a sound bridge, and is praised only once it's over" {
  tab = open_bridge("1")
  tab.set_frame_rate(10)
  tab.click("Cross red and gold after section 1")
  tab.click("Send the procession")
  wait(3s)
  expect message(tab) == "The procession sets out…" and tab.count(css(".pennant")) == 0
  expect 520.0 < member_x(tab, "first-child") < 1080.0

  wait(4s)
  expect message(tab)
    == "Everyone is across, on 1 crossing! Nobody could use fewer. The tassel is yours."
  expect member_x(tab, "last-child") > 1080.0
  expect tab.count(css(".pennant")) == 20 and tab.count(css(".flag")) == 0
}

test "a pass with crossings to spare says how few it takes" {
  tab = open_bridge("1")
  tab.click("Cross red and gold after section 1")
  tab.click("Cross gold and red after section 4")
  send_and_skip(tab)
  expect message(tab) == "Everyone is across, on 2 crossings! It can be done with 1."
}

test "nobody steps onto the first weak section, and it alone is flagged" {
  tab = open_bridge("5")
  tab.click("Send the procession")
  expect tab.count(css(".stopped")) == 0

  // Sections 3 and 5 are weak, and the third of seven starts at 680.
  always(() => member_x(tab, "first-child") < 680.0, () => wait(3s))
  expect member_x(tab, "first-child") > 650.0
  expect message(tab) == "The llama stops at section 3: it bears 15 and needs 16."
  expect tab.attribute(css(".flag"), "transform") == "translate(720 248.2)"
  expect tab.texts(css(".flag")) == ["3"] and tab.texts(css(".stopped .ordinal")) == ["3"]
}

test "a cord that falls short stops the procession, though the rest bear the load" {
  tab = open_bridge("3")
  tab.click("Cross red and gold after section 3")
  send_and_skip(tab)
  expect message(tab) == "The llama stops at section 6: a cord has run out."
}

test "a change to the cable calls the procession back, and takes the flag down" {
  tab = open_bridge("1")
  tab.set_frame_rate(10)
  send_and_skip(tab)
  expect tab.count(css(".stopped")) == 1
  tab.click("Cross red and gold after section 1")
  expect tab.count(css(".stopped")) == 0 and tab.count(css(".flag")) == 0

  tab.click("Send the procession")
  wait(2s)
  tab.click("Remove red over gold after section 1")
  wait(10s)
  expect message(tab) == "1 section is too weak." and member_x(tab, "first-child") == 472.0
}

test "a crossing that's refused during the walk doesn't hide how the walk ends" {
  tab = open_bridge("4")
  tab.click("Send the procession")
  tab.click("Cross red and gold after section 1")
  tab.click("Skip the walk")
  expect message(tab).starts_with("The llama stops")
}

test "a double click sends the procession, and doesn't skip its walk" {
  tab = open_bridge("1")
  tab.double_click("Send the procession")
  expect message(tab) == "The procession sets out…"
}
