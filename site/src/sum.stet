// Which section's sum is written out. It's the first weak section's, unless another is chosen.
import ./survey { Verdict }

pub helper sum(verdict: Verdict, has_walk_stopped: Bool) {
  var chosen: Size? = none

  pub live section: Size = @chosen else (if verdict is :fails_at(first) { first } else { 0 })

  // A moving pointer, a click, a tap or an arrow key always chooses.
  pub fn choose(section: Size) { @chosen = section }

  // A section can also come under a pointer that's resting, since sending scrolls the page. That
  // mustn't take the sum from where the walk has stopped.
  pub fn pointer_entered(section: Size) {
    if not has_walk_stopped { @chosen = section }
  }

  pub fn pointer_left() { @chosen = none }

  // A walk that stops takes the sum to its weak section. One that gets across leaves the choice.
  pub fn walk_ended() {
    if has_walk_stopped { @chosen = none }
  }
}
