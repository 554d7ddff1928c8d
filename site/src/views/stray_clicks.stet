// A click can put another button or tile under the pointer, by opening a tab, or by moving the
// camera or the layout. A press that repeats that click wasn't aimed at them, so it's a stray, and
// does nothing.
import browser

// After this many milliseconds, there has been time to see what's there now.
const pause = 1500.0

// A repeat lands within this many pixels.
const mouse_slack = 8.0
const finger_slack = 30.0

// A tile has no element of its own, so nothing shows that it has stayed in place.
type Target = element(Element) | tile

// A mouse `is_resting` until it moves at all, and a finger never is.
data Press { target: Target, x: F64, y: F64, slack: F64, time: F64, is_resting: Bool }

// This is kept only while a repeat of it could go astray.
var last: Press? = none

// Says whether the press that's under way is a stray.
var is_stray = false

// This is the page's outermost element, which hears where each press begins.
pub view GuardedMain(children: view(), ...main) {
  <main on.pointerdown={note(event)} ...>children()</main>
}

task listen {
  // These run before any element hears the event. A stray can still drag the picture.
  window.on_mousedown(event => drop_if_stray(event), capture: true)
  window.on_click(event => drop_if_stray(event), capture: true)

  window.on_click(_ => settle())
  window.on_pointermove(event => @last = @last?.after_move(event.client_x, event.client_y))

  // Whatever a scroll or the browser's Back brings under the pointer, no click put it there.
  loop {
    await Window.wait_for(["wheel", "pointercancel", "popstate"])
    @last = none
  }
}

// A tile is picked as the pointer lifts, before there's a click to drop, so each pick comes through
// here. `pick` returns false if there was nothing to pick.
pub fn pick_tile_unless_stray(pick: fn() -> Bool) {
  if @is_stray or not pick() { return }
  if edit @last is some(last) { last.target = :tile }
}

fn note(event: PointerEvent) {
  if event.button != 0 { return }
  hit = browser.event_of(event.handle)?.target_element else return
  @is_stray = @last is some(last) and last.is_repeated_by(event) and not last.covers(hit)
  if @is_stray {
    if edit @last is some(last) { last.time = event.time_stamp }
    return
  }

  @last = Press {
    target: :element(hit.closest("button") else hit),
    x: event.client_x,
    y: event.client_y,
    slack: if event.touch { finger_slack } else { mouse_slack },
    time: event.time_stamp,
    is_resting: not event.touch,
  }
}

// A click that comes from a key has no count.
fn drop_if_stray(event: MouseEvent) {
  if not @is_stray or event.detail == 0 { return }
  event.prevent_default()
  event.stop_propagation()
}

// A click that leaves its target in place has put nothing else there.
action settle() {
  restart if running

  await next_draw()
  if @last is some(last) and last.covers(document.element_from_point(last.x, last.y)) {
    @last = none
  }
}

// Returns none once the pointer has moved away.
fn Press.after_move(self, x: F64, y: F64) -> Press? {
  distance = @distance_to(x, y)
  if distance > @slack { return none }
  Press { ..self, is_resting: @is_resting and distance == 0.0 }
}

// A resting mouse may be repeating its click at any pace, unless what it clicked has left the page.
fn Press.is_repeated_by(self, event: PointerEvent) -> Bool {
  has_left = @target is :element(element) and not element.is_connected
  @distance_to(event.client_x, event.client_y) <= @slack
    and ((@is_resting and not has_left) or event.time_stamp - @time < pause)
}

fn Press.covers(self, hit: Element?) -> Bool {
  @target is :element(element) and element.contains(hit)
}

fn Press.distance_to(self, x: F64, y: F64) -> F64 { (x - @x).hypot(y - @y) }
