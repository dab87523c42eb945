// Calls `step` in each frame with how much of the time has passed, and ends with exactly 1.
// Someone who has asked for less motion gets only the end.
pub fn over(time: Duration, step: fn(F64)) {
  if not Window.matches_media("(prefers-reduced-motion: reduce)") {
    start = await Window.next_frame()
    var progress = 0.0
    while progress < 1.0 {
      step(progress)
      now = await Window.next_frame()
      progress = (now - start) / F64(time.ms())
    }
  }

  step(1.0)
}
