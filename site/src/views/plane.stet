import extra/zoomable/buttons

import ../geometry/tiling { visible_tiles }
import ../rules/form { Form }
import ../state/camera
import ./orbit { OfferedTile, Orbit }
import ./picking { tile_picker }
import ./steering { key_steering, pointer_steering, zoom }
import ./tiles { Axis, Domain, Tiles }

const axis_height = 30.0

// The tiled half-plane, with its children drawn on top. It can be dragged sideways and zoomed.
// Given a `reduced` form, it marks that class in every tile, and a click picks the form there.
pub view Plane(label: Str, reduced: Form? = none, on.pick: Form, children: view()) {
  live viewport = camera.viewport
  live tiles = visible_tiles(@viewport)
  live pointer = pointer_steering(on.hover: @picker.hover(value), on.tap: @picker.tap(value))
  live keys = key_steering(on.move: @picker.hover(none), on.enter: @picker.pick_offered())
  live picker = tile_picker(reduced, @keys.sight, on.pick: on.pick(value))

  <div class="plane dark">
    <svg
      id="plane"
      class="math"
      class.offering={@picker.offer?.form is not none}
      viewBox="0 0 {@viewport.frame.width} {@viewport.frame.height + axis_height}"
      role="img"
      aria-label={label}
      on.pointerdown={@pointer.press(event)}
      on.pointermove={@pointer.move(event)}
      on.pointerup={@pointer.lift(event)}
      on.pointerleave={@pointer.leave(event)}
      on.pointercancel={@pointer.cancel(event)}
      on.wheel={@pointer.turn_wheel(event)}
    >
      <Tiles viewport={@viewport} tiles={@tiles}/>
      <Domain viewport={@viewport}/>
      <Axis viewport={@viewport} tiles={@tiles}/>
      if reduced is some(form) {
        <Orbit viewport={@viewport} tiles={@tiles} reduced={form}/>
      }
      children()
      if @picker.offer is some(offer) {
        verb = if @picker.is_by_pointer { "Click" } else { "Enter" }
        <OfferedTile viewport={@viewport} offer={offer} verb={verb}/>
      }
      if reduced is not none and @keys.sight is some(at) {
        <path class="sight" transform="translate({at.x} {at.y})" d="M-9 0h18M0 -9v18"/>
      }
    </svg>
    <div
      class="keys"
      role="application"
      aria-label="Move around the picture with the arrow keys"
      tabindex="0"
      on.focus={@keys.set_focus(true)}
      on.blur={@keys.set_focus(false)}
      on.keydown={@keys.press(event)}
    ></div>
    <div class="zoom">
      <buttons.Buttons can_zoom_in={true} can_zoom_out={true} on.zoom={zoom(value)}/>
    </div>
  </div>
}
