// The marks by which a hint shows which crossings can stay, as they're drawn.
import icons { Icon }
import ./attempt { attempt }
import ./layout { Area, Layout }
import ./route { Crossing }
import ./solver { Mark }

const size = 30.0

// Just beyond a crossing its two cords have parted, and there's no number between them.
fn mark_area(layout: Layout, joint: Size, crossing: Crossing) -> Area {
  along = layout.joint(joint) + 13.0
  across = layout.gap(crossing.gap()) - size / 2.0
  layout.area((along, along + size), (across, across + size))
}

// A screen reader hears each of these in its knot's name.
pub view CableMarks(game: attempt, layout: Layout) {
  for joint, found in game.marks key joint {
    mark = found else continue
    crossing = game.cable.plan[joint] else panic("only a crossing has a mark")
    area = mark_area(layout, joint, crossing)
    <g id="mark-{joint}"><Badge mark={mark} x={area.x} y={area.y} width={size} height={size}/></g>
  }
}

// Neither is round like a lit knot, or a cross like the sign that removes a crossing.
pub view Badge(mark: Mark, ...svg) {
  <svg class="mark {mark.name}" viewBox="0 0 24 24" aria-hidden="true" ...>
    <Icon name={if mark == :can_stay { icons.square_check } else { icons.triangle_alert }}/>
  </svg>
}
