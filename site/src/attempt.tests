// Plays the page and a plain model of it side by side, to check how the proved parts are joined up.
import random
import test_tabs { BrowserTab, css, wait }
import ./helpers/opening { open_bridge }
import ./helpers/reading {
  honors, lit_knots, marks, medals, message, tags, tassels, warning, weak_sections,
}
import ./model { ModelWay, model_first_weak, model_solutions, model_strengths, model_way, over }
import ./route { Crossing, Plan }

with test_tabs

type Step =
  | press
  | mend
  | undo
  | redo
  | start_over
  | send
  | skip
  | wait_out
  | reload
  | ask
  | follow
  | win

// Walks come up most, since it takes a whole one to reach a flag or the bunting.
const step_odds: List<Step> = Step.all.filter(step => step is not (:ask | :follow | :win))
  + [:press, :mend, :send, :send, :send, :send, :skip, :skip, :wait_out]

// It takes three asks in a row to reach a move.
const hint_odds: List<Step> =
  Step.all + [:mend, :send, :skip, :follow, :follow] + List.filled(9, Step.ask)

type Model {
  level: Level,
  plan: Plan,
  past: List<Plan> = [],
  future: List<Plan> = [],
  is_walking: Bool = false,
  has_walked: Bool = false,
  best: Int? = none,
  // The degree of the hint that's up, from 1 to 3, or 0 if there's none.
  degree: Int = 0,
  was_helped: Bool = false,
  has_tassel: Bool = false,
}

fn used_by(plan: Plan) -> Int { plan.count(joint => joint is not none) }

fn Model.first_weak(self) -> Int? { model_first_weak(@level.start.bridge, @plan) }

fn Model.way(self) -> ModelWay? { model_way(@level.start.bridge, @plan, @best is not none) }

fn Model.can_ask(self) -> Bool { not @is_walking and @way() is not none }

fn Model.ask(edit self) {
  if @can_ask() { @degree = min(@degree + 1, 3) }
  if @degree > 1 { @was_helped = true }
}

// What's left after a reload, or in a tab that has just taken up this one's cable.
fn Model.as_saved(self) -> Model {
  Model {
    level: @level,
    plan: @plan,
    best: @best,
    was_helped: @was_helped,
    has_tassel: @has_tassel,
  }
}

fn Model.show(edit self, take plan: Plan) {
  @plan = plan
  @degree = 0
  @is_walking = false
  @has_walked = false
}

fn Model.change(edit self, take plan: Plan) {
  if plan == @plan or used_by(plan) > @level.start.bridge.allowance { return }
  @past.push(@plan)
  @future.clear()
  @show(plan)
}

fn Model.press(edit self, joint: Size, gap: Size) {
  round = [over(gap, gap + 1), over(gap + 1, gap), none]
  var plan = @plan
  plan[joint] = round[((round.find(plan[joint]) else 2) + 1) % 3]
  is_halfway =
    @degree == 3 and @way() is some(way) and way.joint == joint and way.crossing != plan[joint]
  @degree = 0
  @change(plan)
  if is_halfway and @plan == plan and @can_ask() { @degree = 3 }
}

fn Model.send(edit self) {
  @is_walking = true
  @has_walked = false
  @degree = 0
  if @first_weak() is not none { return }
  @best = min(used_by(@plan), @best else used_by(@plan))
  if used_by(@plan) == @level.fewest and not @was_helped { @has_tassel = true }
}

fn Model.end_walk(edit self) {
  if @is_walking { @has_walked = true }
  @is_walking = false
}

fn press(tab: BrowserTab, edit model: Model, joint: Size, gap: Size) {
  tab.click(css("#knot-{joint}-{gap}"))
  model.press(joint, gap)
}

fn press_until(tab: BrowserTab, edit model: Model, joint: Size, wanted: Crossing?) {
  crossing = wanted else model.plan[joint] else return
  while model.plan[joint] != wanted { press(tab, edit model, joint, crossing.gap()) }
}

fn any_step(edit rng: random.Rng, odds: [Step] = step_odds) -> Step { odds[rng.below(odds.size)] }

fn knot_to_press(model: Model) -> (Size, Size) {
  way = model.way() else panic("there's no move")
  crossing = way.crossing else model.plan[way.joint] else panic("the move changes nothing")
  (way.joint, crossing.gap())
}

fn take_step(tab: BrowserTab, edit model: Model, step: Step, edit rng: random.Rng) {
  bridge = copy model.level.start.bridge
  match step {
    :press => press(tab, edit model, rng.below(model.plan.size), rng.below(bridge.cords.size - 1))
    // Presses at random would hardly ever make a cable that passes.
    :mend | :win => {
      limit = if step == :win { model.level.fewest } else { bridge.allowance }
      answers = model_solutions(bridge, limit)
      goal = answers[rng.below(answers.size)]
      for joint, wanted in goal {
        if wanted is none { press_until(tab, edit model, joint, none) }
      }

      for joint, wanted in goal { press_until(tab, edit model, joint, wanted) }
      if step == :win { take_step(tab, edit model, :send, edit rng) }
    }
    :undo => {
      tab.press("ctrl+z")
      plan = model.past.pop() else return
      model.future.push(model.plan)
      model.show(plan)
    }
    :redo => {
      tab.press("ctrl+shift+z")
      plan = model.future.pop() else return
      model.past.push(model.plan)
      model.show(plan)
    }
    :start_over => if model.plan != model.level.start.plan {
      tab.click("Start over")
      model.change(model.level.start.plan)
    }
    :send => {
      tab.press("p")
      model.send()
    }
    :skip => if model.is_walking {
      tab.click("Skip the walk")
      model.end_walk()
    }
    :wait_out => {
      wait(10s)
      model.end_walk()
    }
    :reload => {
      tab.reload()
      model = model.as_saved()
    }
    :ask => {
      tab.press("h")
      model.ask()
    }
    :follow => if model.degree == 3 {
      (joint, gap) = knot_to_press(model)
      press(tab, edit model, joint, gap)
    }
  }
}

fn expect_cable(tab: BrowserTab, model: Model) {
  bridge = model.level.start.bridge
  shown = tab.texts(css(".gauge .strength"))
  var weak = List<Text>()
  for at, found in model_strengths(bridge, model.plan) {
    if found is some(strength) { expect shown[at] == "{strength}" }
    if (found else 0) < bridge.loads[at] { weak.push("{at + 1}") }
  }

  expect weak_sections(tab) == weak.join(" ")
  expect tags(tab).size == used_by(model.plan)
}

fn expect_outcome(tab: BrowserTab, model: Model) {
  is_across = model.has_walked and model.first_weak() is none
  expect (tab.count(css(".pennant")) > 0) == is_across
  expect tab.is_visible("Next bridge") == is_across
  expect tab.is_visible("Skip the walk") == model.is_walking
  if not is_across { expect not message(tab).starts_with("Everyone is across") }

  flag = if model.has_walked and model.first_weak() is some(at) { "{at + 1}" } else { "" }
  expect tab.texts(css(".flag")).join(" ") == flag
  expect tab.texts(css(".stopped .ordinal")).join(" ") == flag

  (built, gold) = medals(tab)
  expect built + gold == if model.best is none { [] } else { [model.level.id] }
  expect gold.is_empty() == (model.best != model.level.fewest)

  expect tassels(tab) == if model.has_tassel { [model.level.id] } else { [] }
  var beside_title = List<Text>()
  if model.best is some(best) {
    beside_title.push(if best == model.level.fewest { "Gold" } else { "Built" })
  }

  if model.has_tassel { beside_title.push("Tassel") }
  expect honors(tab) == beside_title
}

fn expect_hint(tab: BrowserTab, model: Model) {
  said = message(tab)
  expect tab.is_enabled("Hint") == model.can_ask()
  expect said.starts_with("Hint") == (model.degree > 0)
  expect said.starts_with("Hint for gold:") == (model.degree > 0 and model.best is not none)
  expect said.ends_with(warning)
    == (model.degree == 1 and not model.was_helped and not model.has_tassel)
  expect lit_knots(tab) == [0, 0, model.level.start.bridge.cords.size - 1, 1][model.degree]
  if model.degree == 0 {
    expect marks(tab) == ([], [])
    return
  }

  way = model.way() else panic("there's no way")
  would_cost_tassel = not model.was_helped and not model.has_tassel and not way.going.is_empty()
  if would_cost_tassel {
    expect marks(tab) == ([], [])
  } else {
    expect marks(tab) == (way.staying.map(joint => joint + 1), way.going.map(joint => joint + 1))
  }

  if model.degree == 1 {
    expect said.contains("it takes {way.changes} change")
    expect said.contains("{way.staying.size} of {used_by(model.plan)} ")
      == (used_by(model.plan) > 0)
    expect not said.contains("section")
  } else {
    (joint, gap) = knot_to_press(model)
    expect said.ends_with("after section {joint + 1}.")
      and tab.count(css("#knot-{joint}-{gap} .beacon")) == 1
    expect said.contains("remove") == (model.degree == 3 and way.crossing is none)
    expect said.contains(" over ") == (model.degree == 3 and way.crossing is not none)
  }
}

test "at each step, the gauges, the flag, the bunting and the medal match the model" {
  set_time_limit(120s)

  // A page is too slow for the hundreds of runs that a generated seed would get.
  seed = each(0..8)
  var rng = random.new(seed)
  level = levels.journey[seed % 4]
  tab = open_bridge(level.id)
  tab.set_frame_rate(2)
  var model = Model { level, plan: level.start.plan }
  for _ in 0..40 {
    step = any_step(edit rng)
    take_step(tab, edit model, step, edit rng)
    expect_cable(tab, model)
    expect_outcome(tab, model)
  }
}

// A tab takes up a cable that another has changed, and has no steps of its own left to undo.
fn Model.hear(edit self, other: Model) {
  if @plan != other.plan { self = other.as_saved() }
  @best = other.best
  @was_helped = other.was_helped
  @has_tassel = other.has_tassel
}

test "two tabs that take turns on one bridge always show the same cable, and lose no change" {
  set_time_limit(120s)
  seed = each(0..4)
  var rng = random.new(seed)
  level = levels.journey[seed]
  tabs = [open_bridge(level.id), open_bridge(level.id)]
  for tab in tabs { tab.set_frame_rate(2) }
  var models = List.filled(2, Model { level, plan: level.start.plan })
  for _ in 0..30 {
    turn = rng.below(2)
    step = any_step(edit rng)
    take_step(tabs[turn], edit models[turn], step, edit rng)
    models[1 - turn].hear(copy models[turn])
    if step == :wait_out { models[1 - turn].end_walk() }
    for at, tab in tabs {
      expect_cable(tab, models[at])
      expect_outcome(tab, models[at])
    }
  }
}

test "in two tabs, each hint, its marks and warning, the medal and the tassel match the model" {
  set_time_limit(180s)
  seed = each(0..8)
  var rng = random.new(seed)
  level = levels.journey[seed % 6]
  tabs = [open_bridge(level.id), open_bridge(level.id)]
  for tab in tabs { tab.set_frame_rate(2) }
  var models = List.filled(2, Model { level, plan: level.start.plan })
  var turn = 0
  for count in 0..45 {
    if rng.chance(0.2) { turn = 1 - turn }

    // Half of the runs win early, so that some have the tassel before they're shown a place.
    step = if seed % 2 == 0 and count == 2 { :win } else { any_step(edit rng, odds: hint_odds) }
    take_step(tabs[turn], edit models[turn], step, edit rng)
    models[1 - turn].hear(copy models[turn])
    if step == :wait_out { models[1 - turn].end_walk() }
    for at, tab in tabs {
      expect_hint(tab, models[at])
      expect_outcome(tab, models[at])
    }
  }
}
