// The buttons between the cords, which make, flip and undo crossings.
import ./attempt { attempt }
import ./layout { Layout }
import ./words

pub view Knots(game: attempt, layout: Layout) {
  for joint in 0..layout.sections - 1 {
    for gap in 0..layout.lanes - 1 {
      <Knot game={game} layout={layout} joint={joint} gap={gap}/>
    }
  }
}

view Knot(game: attempt, layout: Layout, joint: Size, gap: Size) {
  live at = layout.point(layout.joint(joint), layout.gap(gap))
  live is_crossed = game.cable.plan[joint]?.gap() == gap
  live is_hinted = game.notice is :hint(step)
    and step.joint == joint
    and (if step.crossing is some(wanted) { wanted.gap() == gap } else { @is_crossed })

  <g
    class="knot"
    class.crossed={@is_crossed}
    role="button"
    aria-label={words.knot_name(game.cable, joint, gap)}
    transform="translate({@at.written()})"
    on.click={game.twist(joint, gap)}
  >
    <rect x="-28" y="-28" width="56" height="56"/>
    if @is_hinted { <circle class="beacon" r="20"/> }
    <circle r="10"/>
    <path d="M-4.5 0H4.5M0 -4.5V4.5"/>
  </g>
}
