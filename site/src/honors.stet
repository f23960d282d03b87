// A bridge's medal and tassel, as they're drawn.
import icons { Icon }
import ./levels { Level }
import ./saved

// The two medals differ in shape as well as color: a ring with a check, and a disc with a star.
pub view Honors(level: Level) {
  live medal = saved.record.medal(level)

  <p class="honors">
    if @medal != :unbuilt {
      name = if @medal == :gold { "Gold: built with the fewest crossings" } else { "Built" }
      <span class="medal {@medal.name}" role="img" aria-label={name} data-tip={name}>
        <Icon name={if @medal == :gold { icons.star } else { icons.check }}/>
      </span>
    }
    if saved.record.tassel(level) == some(:earned) {
      name = "Tassel: gold without being shown a place or a move"
      <span role="img" aria-label={name} data-tip={name}><Tassel/></span>
    }
  </p>
}

pub view Tassel() {
  <svg class="tassel" viewBox="0 0 14 24" aria-hidden="true">
    <path class="string" d="M7 0V6"/>
    <path class="wool" d="M4.5 11L1 23H13L9.5 11A3.7 3.7 0 1 0 4.5 11Z"/>
    <path class="strands" d="M5.6 15L4.8 23M8.4 15L9.2 23"/>
    <path class="string" d="M4 11.5H10"/>
  </svg>
}
