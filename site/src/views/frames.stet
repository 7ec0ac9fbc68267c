// What the page's animations share.

pub fn prefers_stillness() -> Bool { Window.matches_media("(prefers-reduced-motion: reduce)") }

pub type Stopwatch { last_frame: F64? = none }

pub fn Stopwatch.new() -> Stopwatch { Stopwatch {} }

// Waits for a frame, and returns the seconds since the one before. A hidden tab gets no frames, so
// a long gap counts as a short one.
pub fn Stopwatch.tick(edit self) -> F64 {
  now = await Window.next_frame()
  gap = now - (@last_frame else now)
  @last_frame = now
  min(gap, 250.0) / 1000.0
}

// Calls `show` for each frame, with a part that runs from 0 to 1 over this many seconds.
pub fn animate(seconds: F64, show: fn(F64)) {
  var stopwatch = Stopwatch(), elapsed = if prefers_stillness() { seconds } else { 0.0 }
  while elapsed < seconds {
    show(elapsed / seconds)
    elapsed += await stopwatch.tick()
  }

  show(1.0)
}
