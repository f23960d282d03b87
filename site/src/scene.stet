// The picture of the gorge, with the level's name across its sky.
import ./attempt { attempt }
import ./honors { Honors }
import ./levels { Level }
import ./procession { Procession }
import ./scenery
import ./span

// On a phone, the player may have scrolled far down the cable.
pub fn show() { Window.scroll_into_view("scene") }

pub view Scene(level: Level, game: attempt) {
  <section id="scene" class="scene {level.sky.name}">
    <svg
      viewBox="0 0 1600 320"
      preserveAspectRatio="xMidYMax slice"
      role="img"
      aria-label="A grass bridge over a gorge"
    >
      <scenery.Backdrop sky={level.sky}/>
      <span.Rails/>
      <span.Deck cable={game.cable}/>
      <scenery.Banks/>
      <Procession game={game}/>
    </svg>
    <hgroup>
      <h2>{level.title}</h2>
      <Honors level={level}/>
      <p class="story">{level.story}</p>
    </hgroup>
  </section>
}
