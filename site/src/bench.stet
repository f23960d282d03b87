// The workbench, on which the cable is stretched between two beams.
import ./attempt { attempt }
import ./bridge { share }
import ./cable { Cable }
import ./cords { Cords }
import ./knots { Knots }
import ./layout { Area, Layout, Point, first_edge, near_bank }
import ./marks { CableMarks }
import ./survey { Section }
import ./words
import ./route

// Whether the cable runs down the page. arrangements.css moves the rest by the same condition.
fn is_arranged_tall() -> Bool {
  Window.matches_media("(max-width: 640px), (max-width: 900px) and (orientation: portrait)")
}

pub view Bench(game: attempt) {
  var is_tall = is_arranged_tall()
  live layout = Layout(game.cable.bridge, @is_tall)
  live size = @layout.point(@layout.length(), @layout.breadth())
  live sections = game.cable.sections()

  task follow_window {
    loop {
      await Window.wait_for(["resize"])
      @is_tall = is_arranged_tall()
    }
  }

  <ul class="sr-only">
    for cord in 0..@layout.lanes { <li>{words.cord_summary(game.cable, cord)}</li> }
  </ul>
  <svg
    class="bench"
    class.tall={@is_tall}
    style.max-width="{@size.x * (if @is_tall { 1.15 } else { 1.6 })}px"
    viewBox="0 0 {@size.x} {@size.y}"
    role="group"
    aria-label="The cable"
    on.pointerleave={game.written_sum.pointer_left()}
  >
    for at, section in @sections key at {
      <Column layout={@layout} at={at} section={section} game={game}/>
    }
    <Lanes layout={@layout}/>
    <g class="cords" aria-hidden="true">
      <Cords cable={game.cable} layout={@layout}/>
      <Shortfalls cable={game.cable} layout={@layout}/>
    </g>
    <Beam layout={@layout} along={near_bank - 5.0}/>
    <Beam layout={@layout} along={@layout.far_bank()}/>
    <Knots game={game} layout={@layout}/>
    <CableMarks game={game} layout={@layout}/>
  </svg>
}

view Box(area: Area, ...rect) {
  <rect x={area.x} y={area.y} width={area.width} height={area.height} .../>
}

view Label(at: Point, children: view(), ...text) {<text x={at.x} y={at.y} ...>children()</text>}

// One section's stretch of the bench, with its number at one side and its gauge at the other.
view Column(layout: Layout, at: Int, section: Section, game: attempt) {
  live is_stopped_at = game.stopped_at == at
  live along = (layout.section_start(at) + 1.5, layout.section_start(at + 1) - 1.5)

  <g
    class="column"
    class.weak={not section.holds()}
    class.stopped={@is_stopped_at}
    class.summed={game.written_sum.section == at}
    role="presentation"
    on.pointerenter={game.written_sum.pointer_entered(at)}
    on.pointermove={game.written_sum.choose(at)}
    on.click={game.written_sum.choose(at)}
  >
    <Box class="ground" area={layout.area(@along, (2.0, layout.breadth() - 2.0))} rx="9"/>
    <g transform="translate({layout.point(layout.section_middle(at), 16.0).written()})">
      if @is_stopped_at { <path class="stop-flag" d="M-11 13V-9H15L11 0L15 9H-11"/> }
      <text class="ordinal">"{at + 1}"</text>
    </g>
    <Gauge at={layout.point(layout.section_middle(at), layout.gauges())} section={section}/>
  </g>
}

// The bar reaches its notch when the section just meets its load.
view Gauge(at: Point, section: Section) {
  live filled = min(44.0 * F64(section.strength) / F64(section.load), 64.0)

  <g class="gauge" transform="translate({at.written()})">
    <text class="strength" y="-15">"{section.strength}"</text>
    <rect class="track" x="-32" y="0" width="64" height="5" rx="2.5"/>
    <rect class="filled" x="-32" y="0" width={@filled} height="5" rx="2.5"/>
    <rect class="notch" x="11" y="-2.5" width="2" height="10"/>
    <text class="load" y="18">
      if section.is_whole { "needs {section.load}" } else { "cord short" }
    </text>
  </g>
}

view Lanes(layout: Layout) {
  for lane in 0..layout.lanes {
    weight = share(lane, layout.lanes)
    across = (layout.lane_start(lane) + 3.0, layout.lane_start(lane + 1) - 3.0)
    if weight > 1 {
      <Box class="outer-lane" area={layout.area((4.0, layout.far_bank()), across)} rx="9"/>
    }
    <Label
      class="share"
      class.double={weight > 1}
      at={layout.point(23.0, layout.lane_middle(lane))}
    >
      "×{weight}"
    </Label>
  }
}

// A dashed line takes the place of a cord that has run out.
view Shortfalls(cable: Cable, layout: Layout) {
  for number, cord in cable.bridge.cords key number {
    for at, place in route.trace(number, cable.plan) key at {
      if place.unit < cord.size { continue }
      across = layout.lane_middle(place.lane)
      from = layout.point(layout.section_start(at) + 24.0, across)
      to = layout.point(layout.section_start(at + 1) - 10.0, across)
      <path class="shortfall" d="M{from.written()}L{to.written()}"/>
    }
  }
}

view Beam(layout: Layout, along: F64) {
  live across = (first_edge - 4.0, layout.last_edge() + 4.0)

  <Box class="beam" area={layout.area((along - 6.0, along + 6.0), @across)} rx="6"/>
}
