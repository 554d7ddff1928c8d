// A click can put another button or tile under the pointer, by opening a tab, or by moving the
// camera or the layout. A press that repeats that click wasn't aimed at them, so it's a stray, and
// does nothing.
import browser

// After this many milliseconds, there has been time to see what's there now.
const pause = 1500.0

// A repeat lands within this many pixels.
const mouse_slack = 8.0
const finger_slack = 30.0

// `target` is none for a tile, which has no element of its own. A mouse `is_resting` until it moves
// at all, and a finger never is.
data Press { target: Element?, x: F64, y: F64, slack: F64, time: F64, is_resting: Bool }

// This is kept only while a repeat of it could go astray.
var last: Press? = none

// Says whether the press that's under way is a stray.
pub var is_stray = false

pub fn note(event: PointerEvent) {
  if event.button != 0 { return }
  hit = browser.event_of(event.handle)?.target_element else return
  @is_stray = @last is some(first) and first.is_repeated_by(event) and not first.covers(hit)
  if @is_stray {
    if edit @last is some(first) { first.time = event.time_stamp }
    return
  }

  @last = Press {
    target: hit.closest("button") else hit,
    x: event.client_x,
    y: event.client_y,
    slack: if event.touch { finger_slack } else { mouse_slack },
    time: event.time_stamp,
    is_resting: not event.touch,
  }
}

// Call this when a press has picked a tile.
pub fn note_tile() {
  if edit @last is some(first) { first.target = none }
}

task listen {
  // These run before any element hears the event. A stray can still drag the picture.
  window.on_mousedown(event => drop_if_stray(event), capture: true)
  window.on_click(event => drop_if_stray(event), capture: true)

  window.on_click(_ => settle())
  window.on_pointermove(event => move_to(event.client_x, event.client_y))

  // Whatever a scroll or the browser's Back brings under the pointer, no click put it there.
  loop {
    await Window.wait_for(["wheel", "pointercancel", "popstate"])
    @last = none
  }
}

// A click that comes from a key has no count.
fn drop_if_stray(event: MouseEvent) {
  if not @is_stray or event.detail == 0 { return }
  event.prevent_default()
  event.stop_propagation()
}

// A click that leaves its target in place has put nothing else there.
action settle() {
  restart if running

  await next_draw()
  first = @last else return
  if first.covers(document.element_from_point(first.x, first.y)) { @last = none }
}

fn move_to(x: F64, y: F64) {
  first = @last else return
  distance = first.distance_to(x, y)
  if distance == 0.0 { return }
  @last = if distance <= first.slack { Press { ..first, is_resting: false } } else { none }
}

// A resting mouse may be repeating its click at any pace, unless what it clicked has left the page.
fn Press.is_repeated_by(self, event: PointerEvent) -> Bool {
  has_no_deadline = @is_resting and (@target?.is_connected else true)
  @distance_to(event.client_x, event.client_y) <= @slack
    and (has_no_deadline or event.time_stamp - @time < pause)
}

fn Press.covers(self, element: Element?) -> Bool { @target?.contains(element) else false }

fn Press.distance_to(self, x: F64, y: F64) -> F64 { (x - @x).hypot(y - @y) }
