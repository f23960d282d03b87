// Draws the cords, with each unit's strength written on it.
import ./bridge { Cord }
import ./cable { Cable }
import ./layout { Layout, Point }
import ./rope { Role, Rope }
import ./words { dye_of }
import ./route

pub view Cords(cable: Cable, layout: Layout) {
  live ropes = List.filled_by(cable.bridge.lane_count(), number => rope_of(cable, number, layout))

  // A spent unit is the one that goes over another cord, so those are drawn last.
  for role in [Role.spare, Role.bearing, Role.spent] {
    for number, cord in cable.bridge.cords key number {
      <g class="cord {role.name} dye-{dye_of(number).name}">
        for unit, its_role in @ropes[number].roles key unit {
          if its_role == role {
            <Unit cord={cord} spine={@ropes[number].spine} unit={unit}/>
          }
        }
      </g>
    }
  }
}

fn rope_of(cable: Cable, number: Size, layout: Layout) -> Rope {
  Rope(cable.bridge.cords[number], route.trace(number, cable.plan), layout)
}

view Unit(cord: Cord, spine: List<Point>, unit: Int) {
  live middle = rope.middle_of(spine, unit)

  <g class="unit" class.frail={cord[unit] == 1}>
    <path d={rope.outline(cord, spine, unit)}/>
    <circle cx={@middle.x} cy={@middle.y} r="9.5"/>
    <text x={@middle.x} y={@middle.y}>"{cord[unit]}"</text>
  </g>
}
