// Draws the cords, with each unit's strength written on it.
import ./bridge { Cord }
import ./cable { Cable }
import ./layout { Layout, Point, ease }
import ./motion
import ./rope { Role, Rope, Spine }
import ./words { dye_of }
import ./route

const glide_time = 480ms

pub view Cords(cable: Cable, layout: Layout) {
  live ropes = List.filled_by(cable.bridge.lane_count(), number => rope_of(cable, number, layout))
  var spines = @ropes.map(it => it.spine)

  // The cords glide to their new places, so that the eye can follow each patch as it slides.
  task glide {
    restart on @ropes

    (from, to) = (@spines, @ropes.map(it => it.spine))
    if from != to and not motion.is_reduced() {
      await motion.play(glide_time, part => @spines = between(from, to, ease(part)))
    }

    @spines = to
  }

  // A spent unit is the one that goes over another cord, so those are drawn last.
  for role in [Role.spare, Role.bearing, Role.spent] {
    for number, cord in cable.bridge.cords key number {
      <g class="cord {role.name} dye-{dye_of(number).name}">
        for unit, its_role in @ropes[number].roles key unit {
          if its_role == role {
            <Unit cord={cord} spine={@spines[number]} unit={unit}/>
          }
        }
      </g>
    }
  }
}

fn rope_of(cable: Cable, number: Size, layout: Layout) -> Rope {
  Rope(cable.bridge.cords[number], route.trace(number, cable.plan), layout)
}

fn between(from: [Spine], to: [Spine], part: F64) -> List<Spine> {
  List.filled_by(to.size, cord => {
    List.filled_by(to[cord].size, at => from[cord][at].toward(to[cord][at], part))
  })
}

view Unit(cord: Cord, spine: List<Point>, unit: Int) {
  live middle = rope.middle_of(spine, unit)

  <g class="unit" class.frail={cord[unit] == 1}>
    <path class="twists" d={rope.outline(cord, spine, unit)}/>
    if cord[unit] > 1 { <path class="sheen" d={rope.sheen(cord, spine, unit)}/> }
    <circle cx={@middle.x} cy={@middle.y} r="10"/>
    <text x={@middle.x} y={@middle.y}>"{cord[unit]}"</text>
  </g>
}
