import extra/gestures
import extra/zoomable/buttons

import ../geometry/tiling { Tile, tile_at, visible_tiles }
import ../geometry/viewport { Pixel, Viewport }
import ../rules/form { Form }
import ../state/camera
import ./orbit { Offer, Orbit }
import ./tiles { Axis, Domain, Tiles }

const axis_height = 30.0

// The tiled half-plane, with its children drawn on top. It can be dragged sideways and zoomed.
// Given a `reduced` form, it marks that class in every tile, and a click picks the form there.
pub view Plane(label: Str, reduced: Form? = none, on.pick: Form, children: view()) {
  var hovered: Pixel? = none
  var pointers = gestures.Pointers.new()
  live viewport = camera.viewport
  live tiles = visible_tiles(@viewport)
  live offer = offer_at(@viewport, @hovered, reduced)

  // A mark that a tap left would otherwise linger over the next form's picture.
  task unmark {
    restart on reduced

    @hovered = none
  }

  fn pixel_of(event: PointerEvent) -> Pixel {
    ratio = @viewport.frame.width / event.width
    Pixel { x: event.x * ratio, y: event.y * ratio }
  }

  fn move_pointer(event: PointerEvent) {
    @hovered = if event.touch or @pointers.count() > 0 { none } else { pixel_of(event) }
    if @pointers.move(event) is some(motion) { follow(motion, event) }
  }

  fn lift_pointer(event: PointerEvent) {
    if not @pointers.lift(event) { return }
    (_, form) = offer_at(@viewport, pixel_of(event), reduced) else return

    // A finger can't hover, so a tile that has no form to pick stays marked after the tap.
    @hovered = if form is none { pixel_of(event) } else { none }
    if form is some(picked) { on.pick(picked) }
  }

  fn follow(motion: gestures.Motion, event: PointerEvent) {
    ratio = @viewport.frame.width / event.width
    camera.move_by_hand(motion.x * ratio, motion.dx * ratio, motion.scale)
  }

  // The wheel by itself is left to scroll the page.
  fn turn_wheel(event: PointerEvent) {
    if not (event.ctrl or event.meta) { return }
    event.prevent_default()
    follow(gestures.wheel(event), event)
  }

  // The button that shows everything asks for a factor of 0.
  fn zoom(factor: F64) {
    if factor == 0.0 { return camera.choose(:whole) }
    camera.move_by_hand(@viewport.frame.width / 2.0, 0.0, factor)
  }

  <div class="plane dark">
    <svg
      id="plane"
      class="math"
      class.offering={@offer is some((_, some(_)))}
      viewBox="0 0 {@viewport.frame.width} {@viewport.frame.height + axis_height}"
      role="img"
      aria-label={label}
      on.pointerdown={if event.button == 0 { @pointers.press(event) }}
      on.pointermove={move_pointer(event)}
      on.pointerup={lift_pointer(event)}
      on.pointerleave={if not event.touch { @hovered = none }}
      on.pointercancel={@pointers.cancel(event)}
      on.wheel={turn_wheel(event)}
    >
      <Tiles viewport={@viewport} tiles={@tiles}/>
      <Domain viewport={@viewport}/>
      <Axis viewport={@viewport} tiles={@tiles}/>
      if reduced is some(form) {
        <Orbit viewport={@viewport} tiles={@tiles} reduced={form}/>
      }
      children()
      if @offer is some((tile, form)) { <Offer viewport={@viewport} tile={tile} form={form}/> }
    </svg>
    <div class="zoom">
      <buttons.Buttons can_zoom_in={true} can_zoom_out={true} on.zoom={zoom(value)}/>
    </div>
  </div>
}

// Returns the tile at a pixel, and the form that a click there would pick, unless it's too large.
fn offer_at(viewport: Viewport, pixel: Pixel?, reduced: Form?) -> (Tile, Form?)? {
  at = try pixel
  if at.y > viewport.frame.height - 1.0 { return none }
  tile = tile_at(viewport.point(at))
  (tile, tile.form_like(try reduced))
}
