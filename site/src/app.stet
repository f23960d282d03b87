// Twist the Grass Cable: cross the cords until every section of the bridge is strong enough.
import router
import widgets/tooltips
import ./attempt { attempt }
import ./panels
import ./scene { Scene }
import ./bench { Bench }
import ./levels { Level }

view Page() {
  live id = router.query("bridge") else "1"
  live found = levels.find(@id)

  <div class="page dark">
    if @found is some(level) {
      <Game key={level.id} level={level}/>
    } else {
      <main class="lost">
        <h2>"There's no bridge at this address."</h2>
        <a class="button primary" href="/">"Back to the journey"</a>
      </main>
    }
    <tooltips.Tooltips/>
  </div>
}

view Game(level: Level) {
  live game = attempt(level)

  <main class="game">
    <title>"{level.title} · Twist the Grass Cable"</title>
    <Scene level={level} game={@game}/>
    <div class="bar">
      <panels.Status game={@game}/>
      <panels.Tools game={@game}/>
      <panels.Send game={@game}/>
    </div>
    <div class="bench-frame"><Bench game={@game}/></div>
    <div class="bar">
      <panels.Crossings game={@game}/>
      <panels.Working cable={@game.cable} at={@game.inspected}/>
    </div>
  </main>
}
