// Work that's done while the storage is full, and saved late.
import random
import test_tabs { BrowserTab, becomes_true, css, wait }
import ./helpers/opening { open_bridge }
import ./helpers/playing { ask, lay, put, send_and_skip, win_fourth }
import ./helpers/reading { honors, medals, message, strengths, tags, tassels }
import ./helpers/storing { record_key, store_record, stored_record }
import ./levels { Level }
import ./model { model_solutions }
import ./record { Tassel }

with test_tabs

// Makes room, and waits for just as long as it takes the tab to save.
fn let_save(tab: BrowserTab) {
  before = stored_record(tab)
  tab.set_storage_full(false)
  expect becomes_true(5s, () => stored_record(tab) != before)
}

// What has been done on one bridge, in any tab. `cables` are those that may stand once it's saved.
data Work { cables: List<Text>, best: Int? = none, tassel: Tassel? = none }

fn cable_in(tab: BrowserTab) -> Text { "{tags(tab).join(" ")}: {strengths(tab)}" }

fn go_to(tab: BrowserTab, level: Level) { tab.click(css(".stop", text: level.id)) }

// Presses a knot, sends a cable that passes, or asks for a place. Returns whether the cable
// changed.
fn play(tab: BrowserTab, level: Level, edit work: Work, edit rng: random.Rng) -> Bool {
  bridge = level.start.bridge
  go_to(tab, level)
  before = cable_in(tab)
  match rng.below(3) {
    0 => {
      tab.click(css("#knot-{rng.below(bridge.joint_count())}-0"))
      cable_in(tab) != before
    }
    1 => {
      answers = model_solutions(bridge, bridge.allowance)
      if tab.is_enabled("Start over") { tab.click("Start over") }
      lay(tab, answers[rng.below(answers.size)])
      send_and_skip(tab)
      work.best = min(tags(tab).size, work.best else bridge.allowance)
      if tassels(tab).has(level.id) { work.tassel = :earned }
      true
    }
    else => {
      // A second ask shows a place.
      tab.press("h")
      if message(tab).starts_with("Hint") and work.tassel is none { work.tassel = :given_up }
      tab.press("h")
      false
    }
  }
}

test "play goes on while the storage is full, and is saved once there's room" {
  tab = open_bridge("7")
  tab.click(css("#knot-0-0"))
  tab.set_storage_full(true)
  tab.click(css("#knot-1-0"))
  tab.click(css("#knot-2-0"))
  tab.click("Undo")
  expect tags(tab) == ["1–2", "2–3"]
  tab.set_storage_full(false)
  tab.click(css("#knot-4-0"))
  tab.reload()
  expect tags(tab) == ["1–2", "2–3", "5–6"]
}

test "with the storage full, a place is still shown, and its cost is saved once there's room" {
  tab = open_bridge("4")
  tab.set_storage_full(true)
  expect ask(tab, times: 2) == "Hint: the next change is at the joint after section 2."
  tab.set_storage_full(false)
  expect not win_fourth(tab)
  tab.reload()
  send_and_skip(tab)
  expect message(tab).ends_with("Nobody could use fewer.")
}

test "after a failed save and then another tab's, what both tabs do is kept" {
  tab = open_bridge("4")
  tab.set_storage_full(true)
  tab.click("Remove red over gold after section 2")
  tab.click("Dismiss")
  tab.set_storage_full(false)
  other = open_bridge("1")
  other.click("Cross red and gold after section 3")
  other.close()

  send_and_skip(tab)
  tab.click("3. Short Measure")
  put(tab, "gold", "red", 3)
  send_and_skip(tab)
  tab.reload()
  expect medals(tab) == ([], ["3", "4"]) and tassels(tab) == ["3", "4"]
  expect tags(tab) == ["3–4"] and tab.is_visible("Crossed gold over red after section 3")
  tab.visit("/?bridge=4")
  expect tags(tab) == ["3–4", "5–6"]
  tab.visit("/?bridge=1")
  expect tags(tab) == ["3–4"]
}

test "if two tabs changed one bridge, both show the saved crossings, and the unsaved gold stands" {
  tab = open_bridge("4")
  tab.set_storage_full(true)
  expect win_fourth(tab)
  tab.set_storage_full(false)
  other = open_bridge("4")
  other.click(css(".tag", text: "5–6"))
  wait(5s)
  for shown in [tab, other] {
    expect tags(shown) == ["2–3", "3–4"] and medals(shown) == ([], ["4"])
  }

  expect tab.is_disabled("Undo") and not tab.is_visible("Dismiss")
}

test "a tassel that's given up with the storage full is gone five seconds after there's room" {
  tab = open_bridge("4")
  tab.set_storage_full(true)
  expect ask(tab, times: 3) == "Hint: remove the crossing after section 2."
  tab.set_storage_full(false)
  wait(5s)
  if each(false, true) { tab.reload() }
  other = open_bridge("4")
  expect not win_fourth(other)
  for shown in [tab, other] {
    expect tags(shown) == ["3–4", "5–6"] and honors(shown) == ["Gold"]
  }
}

test "a win is saved with no press once there's room, and its dismissed notice stays away" {
  tab = open_bridge("4")
  tab.set_frame_rate(2)
  tab.set_storage_full(true)
  expect win_fourth(tab)
  tab.click("Dismiss")
  if each(false, true) { tab.hide() }
  expect not becomes_true(1m, () => tab.is_visible("Dismiss"))
  tab.set_storage_full(false)
  wait(5s)
  tab.reload()
  expect tags(tab) == ["3–4", "5–6"] and honors(tab) == ["Gold", "Tassel"]
}

test "a tassel that one tab earns with the storage full stands, though another gave it up" {
  (tab, other) = (open_bridge("4"), open_bridge("4"))
  for shown in [tab, other] { shown.set_frame_rate(2) }
  tab.set_storage_full(true)
  _ = ask(tab, times: 2)
  other.click("Remove red over gold after section 2")
  other.click("Send the procession")
  wait(10s)
  expect message(other).ends_with("The tassel is yours.")
  tab.set_storage_full(false)
  wait(5s)
  for shown in [tab, other] {
    expect tags(shown) == ["3–4", "5–6"] and honors(shown) == ["Gold", "Tassel"]
  }

  for shown in [tab, other] {
    shown.reload()
    expect tags(shown) == ["3–4", "5–6"] and honors(shown) == ["Gold", "Tassel"]
  }
}

test "a worse pass that's saved late takes nothing from a gold that another tab has just saved" {
  tab = open_bridge("1")
  tab.set_frame_rate(2)
  tab.set_storage_full(true)
  for joint in [0, 3] { tab.click(css("#knot-{joint}-0")) }
  tab.click("Send the procession")
  wait(10s)
  expect message(tab) == "Everyone is across, on 2 crossings! It can be done with 1."
  tab.set_storage_full(false)
  other = open_bridge("1")
  other.set_frame_rate(2)
  other.click("Cross red and gold after section 2")
  other.click("Send the procession")
  wait(5s)
  for shown in [tab, other] {
    expect tags(shown) == ["2–3"] and honors(shown) == ["Gold", "Tassel"]
  }
}

test "a late save that another tab's overwrites at the same moment is made again" {
  tab = open_bridge("4")
  tab.set_storage_full(true)
  has_won = each(false, true)
  if has_won { expect win_fourth(tab) } else { tab.click(css(".tag", text: "2–3")) }
  let_save(tab)

  // The tab may hear of some other key first, while the storage still has its own save.
  tab.store(:local, "{record_key}.unread", "torn")
  elsewhere = `{"drafts":{"1":[null,{"upper":0,"under":1},null,null]}}`
  store_record(tab, elsewhere, is_heard: each(false, true))
  wait(3s)
  tab.reload()
  expect tags(tab) == ["3–4", "5–6"] and tassels(tab) == if has_won { ["4"] } else { [] }
  tab.visit("/?bridge=1")
  expect tags(tab) == ["2–3"]
}

test "a tab with unsaved work doesn't write as it hears another, whose save may be half done" {
  tab = open_bridge("4")
  tab.set_storage_full(true)
  expect win_fourth(tab)
  tab.set_storage_full(false)
  store_record(tab, `{"bests":{"1":1}}`)
  expect medals(tab) == ([], ["1", "4"])
  expect stored_record(tab) == `{"bests":{"1":1}}`
  wait(5s)
  tab.reload()
  expect medals(tab) == ([], ["1", "4"])
}

test "crossings that another tab puts back just after a late save stay put back" {
  (tab, other) = (open_bridge("1"), open_bridge("1"))
  tab.click(css("#knot-3-0"))
  tab.set_storage_full(true)
  tab.click(css("#knot-0-0"))
  if each(false, true) { send_and_skip(tab) }
  let_save(tab)
  other.click(css(".tag", text: "1–2"))
  wait(3s)
  expect tags(tab) == ["4–5"] and tags(other) == ["4–5"]
}

test "whatever two tabs do while the storage is full, it's all saved within five seconds of room" {
  set_time_limit(180s)
  var rng = random.new(each(0..12))
  bridges = levels.journey[..3]
  tabs = [open_bridge("1"), open_bridge("1")]
  for tab in tabs { tab.set_frame_rate(2) }
  var works = bridges.map(level => {
    go_to(tabs[0], level)
    Work { cables: [cable_in(tabs[0])] }
  })

  for _ in 0..2 {
    tabs[0].set_storage_full(true)
    var unsaved = Map<(Int, Int), Text>()
    for _ in 0..rng.between(1, 6) {
      (turn, at) = (rng.below(2), rng.below(3))
      if play(tabs[turn], bridges[at], edit works[at], edit rng) {
        unsaved[(turn, at)] = cable_in(tabs[turn])
      }
    }

    wait(Duration.from_ms(rng.below(90_000)))

    // Either tab may be the first to save.
    for (_, at), cable in unsaved { works[at].cables.push(cable) }
    for at, edit work in works {
      if unsaved.has((0, at)) or unsaved.has((1, at)) { _ = work.cables.remove(0) }
    }

    tabs[0].set_storage_full(false)
    fresh = open_bridge("1")
    if rng.chance(0.5) {
      at = rng.below(3)
      if play(fresh, bridges[at], edit works[at], edit rng) { works[at].cables = [cable_in(fresh)] }
    }

    wait(5s)
    fresh.reload()
    kept = Record.read(stored_record(fresh) else "\{}") else panic("it's unreadable")
    for at, level in bridges {
      edit work = works[at]
      go_to(fresh, level)
      expect work.cables.has(cable_in(fresh))
      work.cables = [cable_in(fresh)]
      expect kept.tassel(level) == work.tassel
      expect (kept.medal(level) != :unbuilt) == (work.best is not none)
      expect (kept.medal(level) == :gold) == (work.best == level.fewest)
      for tab in tabs {
        go_to(tab, level)
        expect cable_in(tab) == cable_in(fresh) and not tab.is_visible("Dismiss")
        expect medals(tab) == medals(fresh) and tassels(tab) == tassels(fresh)
      }
    }

    fresh.close()
  }
}
