// Plays the page and a plain model of it side by side, to check how the proved parts are joined up.
import random
import test_tabs { BrowserTab, css, wait }
import ./model { model_first_weak, model_solutions, model_strengths, over }
import ./reading { medals, message, open_bridge, tags, weak_sections }
import ./route { Crossing, Plan }

with test_tabs

type Step = press | mend | undo | redo | start_over | send | skip | wait_out | reload

// Walks come up most, since it takes a whole one to reach a flag or the bunting.
const step_odds: List<Step> =
  Step.all + [:press, :mend, :send, :send, :send, :send, :skip, :skip, :wait_out]

type Model {
  level: Level,
  plan: Plan,
  past: List<Plan> = [],
  future: List<Plan> = [],
  is_walking: Bool = false,
  has_walked: Bool = false,
  best: Int? = none,
}

fn used_by(plan: Plan) -> Int { plan.count(joint => joint is not none) }

fn Model.first_weak(self) -> Int? { model_first_weak(@level.start.bridge, @plan) }

fn Model.show(edit self, take plan: Plan) {
  @plan = plan
  @is_walking = false
  @has_walked = false
}

fn Model.change(edit self, take plan: Plan) {
  if plan == @plan or used_by(plan) > @level.start.bridge.allowance { return }
  @past.push(@plan)
  @future.clear()
  @show(plan)
}

fn Model.press(edit self, joint: Size, gap: Size) {
  round = [over(gap, gap + 1), over(gap + 1, gap), none]
  var plan = @plan
  plan[joint] = round[((round.find(plan[joint]) else 2) + 1) % 3]
  @change(plan)
}

fn Model.send(edit self) {
  @is_walking = true
  @has_walked = false
  if @first_weak() is none { @best = min(used_by(@plan), @best else used_by(@plan)) }
}

fn Model.end_walk(edit self) {
  if @is_walking { @has_walked = true }
  @is_walking = false
}

fn press(tab: BrowserTab, edit model: Model, joint: Size, gap: Size) {
  tab.click(css("#knot-{joint}-{gap}"))
  model.press(joint, gap)
}

fn press_until(tab: BrowserTab, edit model: Model, joint: Size, wanted: Crossing?) {
  crossing = wanted else model.plan[joint] else return
  while model.plan[joint] != wanted { press(tab, edit model, joint, crossing.gap()) }
}

fn any_step(edit rng: random.Rng) -> Step { step_odds[rng.below(step_odds.size)] }

fn take_step(tab: BrowserTab, edit model: Model, step: Step, edit rng: random.Rng) {
  bridge = copy model.level.start.bridge
  match step {
    :press => press(tab, edit model, rng.below(model.plan.size), rng.below(bridge.cords.size - 1))
    // Presses at random would hardly ever make a cable that passes.
    :mend => {
      answers = model_solutions(bridge, bridge.allowance)
      goal = answers[rng.below(answers.size)]
      for joint, wanted in goal {
        if wanted is none { press_until(tab, edit model, joint, none) }
      }

      for joint, wanted in goal { press_until(tab, edit model, joint, wanted) }
    }
    :undo => {
      tab.press("ctrl+z")
      plan = model.past.pop() else return
      model.future.push(model.plan)
      model.show(plan)
    }
    :redo => {
      tab.press("ctrl+shift+z")
      plan = model.future.pop() else return
      model.past.push(model.plan)
      model.show(plan)
    }
    :start_over => if model.plan != model.level.start.plan {
      tab.click("Start over")
      model.change(model.level.start.plan)
    }
    :send => {
      tab.press("p")
      model.send()
    }
    :skip => if model.is_walking {
      tab.click("Skip the walk")
      model.end_walk()
    }
    :wait_out => {
      wait(10s)
      model.end_walk()
    }
    :reload => {
      tab.reload()
      model = Model { level: model.level, plan: model.plan, best: model.best }
    }
  }
}

fn expect_cable(tab: BrowserTab, model: Model) {
  bridge = model.level.start.bridge
  shown = tab.texts(css(".gauge .strength"))
  var weak = List<Text>()
  for at, found in model_strengths(bridge, model.plan) {
    if found is some(strength) { expect shown[at] == "{strength}" }
    if (found else 0) < bridge.loads[at] { weak.push("{at + 1}") }
  }

  expect weak_sections(tab) == weak.join(" ")
  expect tags(tab).size == used_by(model.plan)
}

fn expect_outcome(tab: BrowserTab, model: Model) {
  is_across = model.has_walked and model.first_weak() is none
  expect (tab.count(css(".pennant")) > 0) == is_across
  expect tab.is_visible("Next bridge") == is_across
  expect tab.is_visible("Skip the walk") == model.is_walking
  if not is_across { expect not message(tab).starts_with("Everyone is across") }

  flag = if model.has_walked and model.first_weak() is some(at) { "{at + 1}" } else { "" }
  expect tab.texts(css(".flag")).join(" ") == flag
  expect tab.texts(css(".marked .ordinal")).join(" ") == flag

  (built, finest) = medals(tab)
  expect built + finest == if model.best is none { [] } else { [model.level.id] }
  expect finest.is_empty() == (model.best != model.level.fewest)
}

test "at each step, the gauges, the flag, the bunting and the medal match the model" {
  set_time_limit(120s)

  // A page is too slow for the hundreds of runs that a generated seed would get.
  seed = each(0..8)
  var rng = random.new(seed)
  level = levels.journey[seed % 4]
  tab = open_bridge(level.id)
  tab.set_frame_rate(2)
  var model = Model { level, plan: level.start.plan }
  for _ in 0..40 {
    step = any_step(edit rng)
    take_step(tab, edit model, step, edit rng)
    expect_cable(tab, model)
    expect_outcome(tab, model)
  }
}

// A tab takes up a cable that another has changed, and has no steps of its own left to undo.
fn Model.hear(edit self, other: Model) {
  if @plan != other.plan { self = Model { level: @level, plan: other.plan } }
  @best = other.best
}

test "two tabs that take turns on one bridge always show the same cable, and lose no change" {
  set_time_limit(120s)
  seed = each(0..4)
  var rng = random.new(seed)
  level = levels.journey[seed]
  tabs = [open_bridge(level.id), open_bridge(level.id)]
  for tab in tabs { tab.set_frame_rate(2) }
  var models = List.filled(2, Model { level, plan: level.start.plan })
  for _ in 0..30 {
    turn = rng.below(2)
    step = any_step(edit rng)
    take_step(tabs[turn], edit models[turn], step, edit rng)
    models[1 - turn].hear(copy models[turn])
    if step == :wait_out { models[1 - turn].end_walk() }
    for at, tab in tabs {
      expect_cable(tab, models[at])
      expect_outcome(tab, models[at])
    }
  }
}
