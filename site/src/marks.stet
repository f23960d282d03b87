// The marks by which a hint shows which crossings can stay, as they're drawn.
import icons { Icon }
import ./attempt { attempt }
import ./layout { Layout }
import ./solver { Mark }

// Just beyond a crossing its two cords have parted, and there's no number between them.
const offset = 28.0

// A screen reader hears each of these in its knot's name.
pub view CableMarks(game: attempt, layout: Layout) {
  for joint, found in game.marks key joint {
    mark = found else continue
    crossing = game.cable.plan[joint] else panic("only a crossing has a mark")
    at = layout.point(layout.joint(joint) + offset, layout.gap(crossing.gap()))
    <g id="mark-{joint}" transform="translate({at.written()})">
      <Badge mark={mark} x="-13" y="-13" width="26" height="26"/>
    </g>
  }
}

// Neither is round like a lit knot, or a cross like the sign that removes a crossing.
pub view Badge(mark: Mark, ...svg) {
  <svg class="mark {mark.name}" viewBox="0 0 24 24" aria-hidden="true" ...>
    <Icon name={if mark == :can_stay { icons.square_check } else { icons.triangle_alert }}/>
  </svg>
}
