// The bridge as it hangs over the gorge. Its deck is the player's own cable.
import ./cable { Cable }
import ./route { Place }
import ./terrain { above, far_edge, footing, line_through, near_edge, x_of }
import ./words { dye_of }

const rail_height = 34.0
const tie_count = 56

fn tie_x(tie: Int) -> F64 {
  near_edge + (far_edge - near_edge) * F64(tie) / F64(tie_count)
}

pub view Rails() {
  live rail = line_through(List.filled_by(tie_count + 1, tie => above(tie_x(tie), rail_height)))
  live ties = line_through(
    List.filled_by(tie_count + 1, tie => above(tie_x(tie), F64(tie % 2) * rail_height))
  )

  <path class="ties" d={@ties}/>
  <path class="rail" d={@rail}/>
  <path class="rail lay" d={@rail}/>
}

pub view Deck(cable: Cable) {
  for at, section in cable.sections() key at {
    if not section.holds() {
      <Fraying x={x_of(F64(at) + 0.5, cable.bridge.section_count())}/>
    }
  }
  for number, cord in cable.bridge.cords key number {
    places = route.trace(number, cable.plan)
    for at, place in places key at {
      strength = cord.get(place.unit) else continue
      <path
        class="strand dye-{dye_of(number).name}"
        stroke-width={0.3 + 0.75 * F64(strength)}
        d={strand(places, at)}
      />
    }
  }
}

// One cord's way through a section. At each end it's halfway to the lane that it has next door.
fn strand(places: [Place], at: Int) -> Text {
  lane = F64(places[at].lane)
  before = F64(places[max(at - 1, 0)].lane)
  after = F64(places[min(at + 1, places.size - 1)].lane)
  stops = [(0.0, (before + lane) / 2.0), (0.2, lane), (0.8, lane), (1.0, (lane + after) / 2.0)]
  line_through(
    stops.map(((part, depth)) => above(x_of(F64(at) + part, places.size), -2.0 - 3.2 * depth))
  )
}

view Fraying(x: F64) {
  <path
    class="fraying"
    transform="translate({footing(x).written()})"
    d="M-14 6q-5 12 0 22M-5 6q4 14 -2 28M4 6q-3 10 3 19M13 6q6 12 1 25"
  />
}
