// The bar across the top, with a knot on a cord for each bridge of the journey.
import ./help { Help }
import ./honors { Tassel }
import ./levels { Level }
import ./record { Medal }
import ./saved
import ./wilds { WildMenu }

pub view Masthead(current_id: Str) {
  <header>
    <h1>"Twist the Grass Cable"</h1>
    <nav aria-label="The journey">
      for level in levels.journey key level.id {
        <Stop level={level} is_current={level.id == current_id}/>
      }
    </nav>
    <div class="extras"><WildMenu/><Help/></div>
  </header>
}

view Stop(level: Level, is_current: Bool) {
  live medal = saved.record.medal(level)
  live has_tassel = saved.record.tassel(level) == some(:earned)
  live name = "{level.title}{remark(@medal)}" + (if @has_tassel { ", with a tassel" } else { "" })

  <a
    class="stop {@medal.name}"
    href="/?bridge={level.id}"
    aria-label="{level.id}. {@name}"
    aria-current={if is_current { "page" }}
    data-tip={@name}
  >
    {level.id}
    if @has_tassel { <span class="hanging"><Tassel/></span> }
  </a>
}

table remark(medal: Medal) -> Str {
  :unbuilt => ""
  :built   => ", built"
  :gold    => ", built with the fewest crossings"
}
