import extra/gestures
import extra/zoomable/buttons

import ../geometry/tiling { visible_tiles }
import ../state/camera
import ./tiles { Axis, Domain, Tiles }

const axis_height = 30.0

// The tiled half-plane, with its children drawn on top. It can be dragged sideways and zoomed.
pub view Plane(label: Str, children: view()) {
  var pointers = gestures.Pointers.new()
  live viewport = camera.viewport
  live tiles = visible_tiles(@viewport)

  fn follow(motion: gestures.Motion, event: PointerEvent) {
    ratio = @viewport.frame.width / event.width
    camera.move_by_hand(motion.x * ratio, motion.dx * ratio, motion.scale)
  }

  // The wheel by itself is left to scroll the page.
  fn turn_wheel(event: PointerEvent) {
    if not (event.ctrl or event.meta) { return }
    event.prevent_default()
    follow(gestures.wheel(event), event)
  }

  // The button that shows everything asks for a factor of 0.
  fn zoom(factor: F64) {
    if factor == 0.0 { return camera.choose(:whole) }
    camera.move_by_hand(@viewport.frame.width / 2.0, 0.0, factor)
  }

  <div class="plane dark">
    <svg
      id="plane"
      class="math"
      viewBox="0 0 {@viewport.frame.width} {@viewport.frame.height + axis_height}"
      role="img"
      aria-label={label}
      on.pointerdown={if event.button == 0 { @pointers.press(event) }}
      on.pointermove={if @pointers.move(event) is some(motion) { follow(motion, event) }}
      on.pointerup={@pointers.lift(event)}
      on.pointercancel={@pointers.cancel(event)}
      on.wheel={turn_wheel(event)}
    >
      <Tiles viewport={@viewport} tiles={@tiles}/>
      <Domain viewport={@viewport}/>
      <Axis viewport={@viewport} tiles={@tiles}/>
      children()
    </svg>
    <div class="zoom">
      <buttons.Buttons can_zoom_in={true} can_zoom_out={true} on.zoom={zoom(value)}/>
    </div>
  </div>
}
