// Runs an animation from frame to frame.

pub fn is_reduced() -> Bool { Window.matches_media("(prefers-reduced-motion: reduce)") }

// Calls `show` at each frame with the part of the time that has gone, ending with 1.
pub fn play(time: Duration, show: fn(F64)) {
  start = await Window.next_frame()
  var part = 0.0
  while part < 1.0 {
    part = min((await Window.next_frame() - start) / F64(time.ms()), 1.0)
    show(part)
  }
}
