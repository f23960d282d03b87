// The procession that tries the bridge, and the flags that show how it went.
import ./attempt { attempt }
import ./figures { Figure, Member }
import ./terrain { above, footing, leader_x, x_of }
import ./words { dye_of }

const spacing = 42.0
const pennant_count = 20

pub view Procession(game: attempt) {
  live sections = game.cable.bridge.section_count()
  live leader = leader_x(game.verdict, @sections, game.walked)

  if game.has_crossed { <Bunting/> }
  if game.stopped_at is some(section) { <Flag section={section} section_count={@sections}/> }
  <g class="procession" class.walking={game.stage == :walking} class.cheering={game.has_crossed}>
    for place, figure in Figure.all key place {
      <g class="member" transform="translate({footing(@leader - spacing * F64(place)).written()})">
        <g class="body" style.animation-delay="{place * 90}ms"><Member figure={figure}/></g>
      </g>
    }
  </g>
}

view Flag(section: Size, section_count: Size) {
  <g
    class="flag"
    transform="translate({footing(x_of(F64(section) + 0.5, section_count)).written()})"
  >
    <path d="M0 0V-82H32L26 -70L32 -58H0"/>
    <text x="14" y="-64">"{section + 1}"</text>
  </g>
}

view Bunting() {
  for pennant in 0..pennant_count {
    at = above(x_of(F64(pennant) + 0.5, pennant_count), 32.0)
    <g transform="translate({at.written()})">
      <path
        class="pennant dye-{dye_of(pennant % 5).name}"
        style.animation-delay="{pennant * 35}ms"
        d="M-8 0H8L0 18Z"
      />
    </g>
  }
}
