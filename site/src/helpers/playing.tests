// Ways for page tests to play.
import test_tabs { BrowserTab, css }
import ../route { Crossing }
import ./reading { medals, message, tassels }

// Makes a crossing at a joint that has none. It takes a second press to put the later lane on top.
fn cross(tab: BrowserTab, joint: Size, crossing: Crossing) {
  knot = css("#knot-{joint}-{crossing.gap()}")
  tab.click(knot)
  if crossing.upper > crossing.under { tab.click(knot) }
}

// Makes each crossing of a plan, or of the start of one.
pub fn lay(tab: BrowserTab, plan: [Crossing?]) {
  for joint, found in plan { cross(tab, joint, found else continue) }
}

// Makes a crossing that's given in a player's words, as in put(tab, "red", "gold", 3).
pub fn put(tab: BrowserTab, upper: Str, under: Str, after: Size) {
  joint = after - 1
  for gap in 0..tab.count(css(".share")) - 1 {
    name = tab.name_of(css("#knot-{joint}-{gap}"))
    in_order = Crossing { upper: gap, under: gap + 1 }
    if name == "Cross {upper} and {under} after section {after}" {
      return cross(tab, joint, in_order)
    } else if name == "Cross {under} and {upper} after section {after}" {
      return cross(tab, joint, in_order.flipped())
    }
  }

  panic("no knot offers to cross those cords there")
}

pub fn send_and_skip(tab: BrowserTab) {
  tab.click("Send the procession")
  tab.click("Skip the walk")
}

// Asks for a hint this many times, and returns what the last one says.
pub fn ask(tab: BrowserTab, times: Int = 1) -> Text {
  for _ in 0..times { tab.click("Hint") }
  message(tab)
}

// Presses wherever the hints point, until the cable passes. A knot may need a second press.
pub fn follow_hints(tab: BrowserTab) {
  for _ in 0..10 {
    if tab.is_disabled("Hint") { return }
    _ = ask(tab, times: 3)
    for _ in 0..2 {
      if tab.count(css(".beacon")) == 1 { tab.click(css(".knot:has(.beacon)")) }
    }
  }
}

// Wins bridge 4's gold from its start, and returns whether it has a tassel.
pub fn win_fourth(tab: BrowserTab) -> Bool {
  tab.click(css(".tag", text: "2–3"))
  send_and_skip(tab)
  expect medals(tab) == ([], ["4"])
  has_tassel = tassels(tab) == ["4"]
  mention = if has_tassel { " The tassel is yours." } else { "" }
  expect message(tab) == "Everyone is across, on 2 crossings! Nobody could use fewer.{mention}"
  has_tassel
}
