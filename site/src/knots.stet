// The buttons between the cords, which make, flip and undo crossings.
import widgets/list_keys { Axis }
import ./attempt { attempt }
import ./layout { Layout }
import ./words

pub view Knots(game: attempt, layout: Layout) {
  // The knots are a single stop for Tab, which comes to this joint and gap.
  var current: (Size, Size) = (0, 0)

  fn move_focus(key: KeyEvent) {
    (along, across) = if layout.is_tall { (Axis.column, Axis.row) } else { (Axis.row, Axis.column) }
    (joint, gap) = @current
    if key.ctrl or key.alt or key.meta { return }
    if list_keys.move_for(key.key, along) is some(move) {
      next = step(move, joint, layout.sections - 1)
      Window.focus(knot_id(next, gap))

      // The sum is for the section beyond the knot, so the first section is one more step back.
      game.written_sum.choose(if joint == 0 and move == :previous { 0 } else { next + 1 })
    } else if list_keys.move_for(key.key, across) is some(move) {
      Window.focus(knot_id(joint, step(move, gap, layout.lanes - 1)))
    } else {
      return
    }

    key.prevent_default()
  }

  <g role="group" aria-label="Places to cross the cords" on.keydown={move_focus(event)}>
    for joint in 0..layout.sections - 1 {
      for gap in 0..layout.lanes - 1 {
        <Knot
          game={game}
          layout={layout}
          joint={joint}
          gap={gap}
          is_current={@current == (joint, gap)}
          on.arrive={@current = (joint, gap)}
        />
      }
    }
  </g>
}

fn knot_id(joint: Size, gap: Size) -> HtmlName { "knot-{joint}-{gap}" }

fn step(move: list_keys.Move, from: Size, count: Size) -> Size {
  list_keys.item_after(move, from, count, :stop, _ => true) else from
}

view Knot(game: attempt, layout: Layout, joint: Size, gap: Size, is_current: Bool, on.arrive) {
  live at = layout.point(layout.joint(joint), layout.gap(gap))
  live is_crossed = game.cable.plan[joint]?.gap() == gap
  live is_hinted = game.hint is some(hint) and hint.way.next.joint == joint and match hint.degree {
    :how_far => false
    :place => true
    :move => if hint.way.next.crossing is some(wanted) { wanted.gap() == gap } else { @is_crossed }
  }

  fn press(key: KeyEvent) {
    match key.key {
      "Enter" | " " => game.twist(joint, gap)
      "Delete" | "Backspace" if @is_crossed => game.set(joint, none)
      else => return
    }

    key.prevent_default()
  }

  <g
    id={knot_id(joint, gap)}
    class="knot"
    class.crossed={@is_crossed}
    role="button"
    aria-label={words.knot_name(game.cable, joint, gap, game.marks[joint])}
    transform="translate({@at.written()})"
    tabindex={if is_current { 0 } else { -1 }}
    on.focus={on.arrive()}
    on.click={game.twist(joint, gap)}
    on.keydown={press(event)}
  >
    <rect x="-28" y="-28" width="56" height="56"/>
    if @is_hinted { <circle class="beacon" r="20"/> }
    <circle r="10"/>
    <path d="M-4.5 0H4.5M0 -4.5V4.5"/>
  </g>
}
