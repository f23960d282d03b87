// The rows above and below the workbench.
import icons { Icon }
import ./attempt { attempt }
import ./bridge { share }
import ./cable { Cable }
import ./levels { Level }
import ./marks { Badge }
import ./route { Crossing }
import ./wilds
import ./words

pub view Status(game: attempt) {
  <p class="message" role="status">
    if game.was_refused {
      <span class="alarm">
        "This bridge allows {game.cable.bridge.allowance} crossings. Remove one first."
      </span>
    } else if game.hint is some(hint) {
      <span class="advice">"{words.advice(game.cable, hint, game.tassel)}"</span>
    } else if game.stopped_at is some(section) {
      <span class="alarm">"{words.why_stopped(game.cable, section)}"</span>
    } else if game.has_crossed {
      <span class="glad">
        "{words.praise(game.cable.crossing_count(), game.fewest, game.tassel)}"
      </span>
    } else if game.stage == :walking {
      "The procession sets out…"
    } else {
      "{words.condition(game.cable)}"
    }
  </p>
}

pub view Tools(game: attempt) {
  <div class="tools">
    <Tool
      label="Undo"
      icon={icons.undo_2}
      disabled={not game.can_undo}
      on.click={game.take_back()}
    />
    <Tool label="Redo" icon={icons.redo_2} disabled={not game.can_redo} on.click={game.redo()}/>
    <Tool
      label="Start over"
      icon={icons.rotate_ccw}
      disabled={game.is_untouched}
      on.click={game.start_over()}
    />
    // The second half of a double click would give up the tassel before the warning was read.
    <Tool
      label="Hint"
      icon={icons.lightbulb}
      disabled={not game.can_hint}
      on.click={if event.click_count <= 1 { game.ask_for_hint() }}
    />
  </div>
}

pub view Tool(label: Str, icon: icons.Drawing, ...button) {
  <button class="ghost icon" aria-label={label} data-tip={label} ...><Icon name={icon}/></button>
}

// One button both starts and skips the walk, so that it keeps the focus.
pub view Send(game: attempt) {
  live is_walking = game.stage == :walking
  live label = if @is_walking { "Skip the walk" } else { "Send the procession" }

  // The second half of a double click would skip the walk that the first half began.
  fn press(click: PointerEvent) {
    if click.click_count > 1 { return }
    if @is_walking { game.end_walk() } else { game.send() }
  }

  <button
    class="send"
    class.primary={game.verdict == :passes and game.stage == :waiting}
    aria-label={@label}
    on.click={press(event)}
  >
    <Icon name={if @is_walking { icons.fast_forward } else { icons.footprints }}/>
    <Caption full={@label} short={if @is_walking { "Skip" } else { "Send" }}/>
  </button>
}

// A button's words, which are fewer on a narrow screen. Its aria-label keeps them all.
view Caption(full: Str, short: Str) {
  <span class="full">{full}</span>
  <span class="short">{short}</span>
}

// The journey's last bridge leads on to the wild gorges.
pub view Onward(level: Level) {
  if levels.after(level) is some(next) {
    <a class="button primary onward" href="/?bridge={next.id}" aria-label="Next bridge">
      <Caption full="Next bridge" short="Next"/> <Icon name={icons.arrow_right}/>
    </a>
  } else {
    <button
      class="primary onward"
      aria-label="Find a new gorge"
      on.click={wilds.explore(levels.grade_of(level) else :fearsome)}
    >
      <Caption full="Find a new gorge" short="New gorge"/> <Icon name={icons.arrow_right}/>
    </button>
  }
}

// The crossings that have been made, and an empty place for each one that's left.
pub view Crossings(game: attempt) {
  live made = game.cable.crossing_count()
  live allowance = game.cable.bridge.allowance

  <div class="crossings" tabindex="-1">
    <span class="tally">"{@made} of {@allowance} crossings"</span>
    for joint, found in game.cable.plan key joint {
      if found is some(crossing) { <Tag game={game} joint={joint} crossing={crossing}/> }
    }
    for _ in @made..@allowance { <span class="unused"></span> }
  </div>
}

view Tag(game: attempt, joint: Size, crossing: Crossing) {
  live mark = game.marks[joint]

  <button
    class="tag"
    aria-label={words.tag_name(game.cable, joint, crossing, @mark)}
    on.click={game.set(joint, none)}
  >
    <svg viewBox="0 0 20 16" aria-hidden="true">
      <path
        class="dye-{words.dye_at(game.cable, joint, crossing.under).name}"
        d="M2 13C10 13 10 3 18 3"
      />
      <path
        class="dye-{words.dye_at(game.cable, joint, crossing.upper).name}"
        d="M2 3C10 3 10 13 18 13"
      />
    </svg>
    <span>"{joint + 1}–{joint + 2}"</span>
    <Icon name={icons.x}/>
    if @mark is some(mark) { <Badge mark={mark}/> }
  </button>
}

// How one section's strength adds up, lane by lane.
pub view Working(cable: Cable, at: Size) {
  live section = cable.sections()[at]

  <p class="working">
    "Section {at + 1}: "
    for lane in 0..cable.bridge.lane_count() {
      cord = cable.cord_at(at, lane)
      weight = share(lane, cable.bridge.lane_count())
      if lane > 0 { " + " }
      <b class="dye-{words.dye_of(cord).name}">"{cable.strength_of(cord, at)}"</b>
      if weight > 1 { "×{weight}" }
    }
    " = "
    <strong class={if @section.holds() { "glad" } else { "alarm" }}>
      "{@section.strength}"
    </strong>
    ", and it needs {@section.load}"
    if not @section.is_whole { " and every cord" }
  </p>
}
