// Hints, as the page gives them.
import test_tabs { css, wait }
import ./reading { follow_hints, medals, message, open_bridge, put, send_and_skip, tags }

with test_tabs

test "once a bridge has a medal, hints lead to gold, even from a cable that passes" {
  tab = open_bridge("6")
  put(tab, "blue", "green", 2)
  put(tab, "green", "gold", 3)
  put(tab, "green", "red", 4)
  expect message(tab) == "Every section holds, and every cord reaches." and tab.is_disabled("Hint")
  tab.click("Send the procession")
  expect tab.is_disabled("Hint")
  tab.click("Skip the walk")
  expect message(tab) == "Everyone is across, on 3 crossings! It can be done with 2."

  tab.click("Hint")
  expect message(tab) == "Hint for gold: remove the crossing after section 3."
  tab.click("Remove green over gold after section 3")
  expect tab.count(css(".weak")) > 0
  tab.click("Hint")
  expect message(tab) == "Hint for gold: remove the crossing after section 4."
  tab.click(css(".tag", text: "4–5"))

  follow_hints(tab)
  expect tags(tab).size == 2 and tab.is_disabled("Hint")
  send_and_skip(tab)
  expect medals(tab) == ([], ["6"])
}

test "Hint and its key are off during the walk" {
  tab = open_bridge("3")
  tab.click("Send the procession")
  tab.press("h")
  tab.press("h")
  expect message(tab) == "The procession sets out…" and tab.count(css(".beacon")) == 0
  expect tab.is_disabled("Hint")
  wait(10s)
  expect message(tab) == "The llama stops at section 4: it bears 11 and needs 15."
  expect tab.is_enabled("Hint")
}

test "a hint goes when a medal from another tab changes the aim" {
  tab = open_bridge("3")
  tab.click("Hint")
  tab.store(:local, "grass-cable", `{"bests":{"3":2}}`)
  expect message(tab) == "1 section is too weak."
  tab.click("Hint")
  expect message(tab) == "Hint for gold: put gold over red after section 3."
}
