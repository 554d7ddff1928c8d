// The timing that the page's animations share.

pub var prefers_stillness = false

// Waits for a frame, and returns its time. The setting can change while the page is open, so it's
// read at each one.
pub fn next_frame() -> F64 {
  now = await Window.next_frame()
  @prefers_stillness = Window.matches_media("(prefers-reduced-motion: reduce)")
  now
}

// Frame times are in milliseconds. A hidden tab gets no frames, so a long gap is cut short.
pub fn seconds_between(last_frame: F64, now: F64) -> F64 { min(now - last_frame, 250.0) / 1000.0 }

// Turns a share of the time into a share of the way. Those who asked for less motion see a cut.
pub fn eased(share: F64) -> F64 {
  if @prefers_stillness { share.round() } else { share * share * (3.0 - 2.0 * share) }
}
