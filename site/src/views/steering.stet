// How the pointer and the keys move the picture. Each tells its owner where it's aimed.
import extra/gestures

import ../geometry/viewport { Pixel }
import ../state/camera

// An arrow key moves this share of gestures' usual step, which would jump over the smaller tiles.
const key_stride = 0.25

// Drags, pinches and the wheel. A press that doesn't move the picture is a tap.
pub helper pointer_steering(on.hover: Pixel?, on.tap: Pixel) {
  var pointers = gestures.Pointers.new()

  pub fn press(event: PointerEvent) {
    if event.button == 0 { @pointers.press(event) }
  }

  pub fn move(event: PointerEvent) {
    on.hover(if event.touch or @pointers.count() > 0 { none } else { pixel_of(event) })
    if @pointers.move(event) is some(motion) { follow(motion, event) }
  }

  pub fn lift(event: PointerEvent) {
    if @pointers.lift(event) { on.tap(pixel_of(event)) }
  }

  pub fn leave(event: PointerEvent) {
    if not event.touch { on.hover(none) }
  }

  pub fn cancel(event: PointerEvent) { @pointers.cancel(event) }

  // The wheel by itself is left to scroll the page.
  pub fn turn_wheel(event: PointerEvent) {
    if not (event.ctrl or event.meta) { return }
    event.prevent_default()
    follow(gestures.wheel(event), event)
  }
}

// While the picture has the focus, a sight in its middle column stands in for the pointer.
pub helper key_steering(on.move, on.enter) {
  var has_focus = false
  var sight_depth = 0.5  // This is a share of the picture's height, from its top.
  live frame = camera.viewport.frame

  pub live sight: Pixel? = if @has_focus {
    Pixel { x: @frame.width / 2.0, y: @sight_depth * @frame.height }
  } else {
    none
  }

  pub fn set_focus(has_focus: Bool) { @has_focus = has_focus }

  pub fn press(event: KeyEvent) {
    if event.key == "Enter" { return on.enter() }
    motion = gestures.key(event, @frame.width, @frame.height) else return

    // Here the arrows don't scroll the page, or step through the reduction.
    event.prevent_default()
    event.stop_propagation()
    on.move()
    if motion.scale != 1.0 { return zoom(motion.scale) }

    // The axis stays at the bottom, so up and down move the sight and not the picture.
    @sight_depth = (@sight_depth - key_stride * motion.dy / @frame.height).clamp(0.05, 0.95)
    if motion.dx != 0.0 { camera.move_by_hand(motion.x, key_stride * motion.dx, 1.0) }
  }
}

// The button and the key that show everything ask for a factor of 0.
pub fn zoom(factor: F64) {
  if factor == 0.0 { return camera.choose(:whole) }
  camera.move_by_hand(camera.viewport.frame.width / 2.0, 0.0, factor)
}

fn follow(motion: gestures.Motion, event: PointerEvent) {
  ratio = units_per_pixel(event)
  camera.move_by_hand(motion.x * ratio, motion.dx * ratio, motion.scale)
}

fn pixel_of(event: PointerEvent) -> Pixel {
  ratio = units_per_pixel(event)
  Pixel { x: event.x * ratio, y: event.y * ratio }
}

// The picture is scaled to fit, and an event is measured on the screen.
fn units_per_pixel(event: PointerEvent) -> F64 { camera.viewport.frame.width / event.width }
