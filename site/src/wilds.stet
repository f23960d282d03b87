// The controls that lead to a wild gorge, which is made afresh from a random number.
import icons { Icon }
import router
import widgets/menus
import ./gorges { Grade }
import ./levels

pub fn explore(grade: Grade) {
  number = 1 + Random.below(levels.max_gorge_number)
  router.push("/?bridge={levels.wild_id(grade, number)}")
}

pub view WildMenu() {
  <menus.Menu class="ghost" aria-label="Wild gorge">
    view label() {
      <Icon name={icons.mountain}/> <span class="wide-only">"Wild gorge"</span>
    }
    for grade in Grade.all {
      <menus.MenuItem on.click={explore(grade)}>
        "{grade.title}: {grade.lanes} cords, {grade.sections} sections"
      </menus.MenuItem>
    }
  </menus.Menu>
}
