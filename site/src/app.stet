// Twist the Grass Cable: cross the cords until every section of the bridge is strong enough.
import router
import widgets/shortcuts
import widgets/tooltips
import ./attempt { attempt }
import ./bench { Bench }
import ./commands { Order }
import ./help
import ./levels { Level }
import ./masthead { Masthead }
import ./panels
import ./saved
import ./scene { Scene }

view Page() {
  // This is settled as the page opens, so that building the bridge doesn't whisk it away.
  var resume_id = saved.record.resume_id()
  live id = router.query("bridge") else @resume_id
  live found = levels.find(@id)

  if @found is some(level) { <Game key={level.id} level={level}/> } else { <Lost/> }
}

view Game(level: Level) {
  live game = attempt(level, on.set_out: scene.show())
  var listener = shortcuts.Listener()

  fn obey(order: Order, is_held: Bool) {
    match order {
      :send => @game.send()
      :hint => if not is_held { @game.ask_for_hint() }
      :undo => @game.take_back()
      :redo => @game.redo()
      :help => help.open()
    }
  }

  <div
    class="page dark"
    on.keydown={
      if @listener.press(event, commands.all) is some(order) { obey(order, event.repeat) }
    }
  >
    <title>"{level.title} · Twist the Grass Cable"</title>
    <Masthead current_id={level.id}/>
    <main class="game">
      <Scene level={level} game={@game}/>
      <div class="bar controls">
        <panels.Status game={@game}/>
        <panels.Tools game={@game}/>
        <panels.Send game={@game}/>
        if @game.has_crossed { <panels.Onward level={level}/> }
      </div>
      <div class="bench-frame"><Bench game={@game}/></div>
      <div class="bar details">
        <panels.Crossings game={@game}/>
        <panels.Working cable={@game.cable} at={@game.written_sum.section}/>
      </div>
    </main>
    <tooltips.Tooltips/>
  </div>
}

view Lost() {
  <div class="page dark">
    <Masthead current_id=""/>
    <main class="lost">
      <h2>"There's no bridge at this address."</h2>
      <a class="button primary" href="/">"Back to the journey"</a>
    </main>
  </div>
}
