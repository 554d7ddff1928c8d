import extra/gestures
import extra/zoomable/buttons

import ../geometry/tiling { Tile, tile_at, visible_tiles }
import ../geometry/viewport { Pixel, Viewport }
import ../rules/form { Form }
import ../state/camera
import ./orbit { Offer, Orbit }
import ./stray_clicks
import ./tiles { Axis, Domain, Tiles }

const axis_height = 30.0

// An arrow key moves this share of gestures' usual step, which would jump over the smaller tiles.
const key_stride = 0.25

// The tiled half-plane, with its children drawn on top. It can be dragged sideways and zoomed.
// Given a `reduced` form, it marks that class in every tile, and a click picks the form there.
// For the keys, a sight in the middle column stands in for the pointer.
pub view Plane(label: Str, reduced: Form? = none, on.pick: Form, children: view()) {
  var hovered: Pixel? = none
  var pointers = gestures.Pointers.new()
  var has_focus = false
  var sight_depth = 0.5  // This is a share of the picture's height, from its top.
  live viewport = camera.viewport
  live tiles = visible_tiles(@viewport)
  live sight: Pixel? = if @has_focus {
    Pixel { x: @viewport.frame.width / 2.0, y: @sight_depth * @viewport.frame.height }
  } else {
    none
  }

  live offer = offer_at(@viewport, if @hovered is none { @sight } else { @hovered }, reduced)

  // A mark that a tap left would otherwise linger over the next form's picture.
  task unmark {
    restart on reduced

    @hovered = none
  }

  fn pixel_of(event: PointerEvent) -> Pixel {
    ratio = @viewport.frame.width / event.width
    Pixel { x: event.x * ratio, y: event.y * ratio }
  }

  fn move_pointer(event: PointerEvent) {
    @hovered = if event.touch or @pointers.count() > 0 { none } else { pixel_of(event) }
    if @pointers.move(event) is some(motion) { follow(motion, event) }
  }

  fn lift_pointer(event: PointerEvent) {
    if @pointers.lift(event) {
      stray_clicks.pick_tile_unless_stray(() => pick_at(pixel_of(event)))
    }
  }

  fn pick_at(pixel: Pixel) -> Bool {
    (_, form) = offer_at(@viewport, pixel, reduced) else return false

    // A finger can't hover, so a tile that has no form to pick stays marked after the tap.
    @hovered = if form is none { pixel } else { none }
    on.pick(form else return false)
    true
  }

  fn follow(motion: gestures.Motion, event: PointerEvent) {
    ratio = @viewport.frame.width / event.width
    camera.move_by_hand(motion.x * ratio, motion.dx * ratio, motion.scale)
  }

  // The wheel by itself is left to scroll the page.
  fn turn_wheel(event: PointerEvent) {
    if not (event.ctrl or event.meta) { return }
    event.prevent_default()
    follow(gestures.wheel(event), event)
  }

  // The button that shows everything asks for a factor of 0.
  fn zoom(factor: F64) {
    if factor == 0.0 { return camera.choose(:whole) }
    camera.move_by_hand(@viewport.frame.width / 2.0, 0.0, factor)
  }

  fn press_key(event: KeyEvent) {
    if event.key == "Enter" {
      if @offer is some((_, some(form))) { on.pick(form) }
      return
    }

    frame = @viewport.frame
    motion = gestures.key(event, frame.width, frame.height) else return

    // Here the arrows don't scroll the page, or step through the reduction.
    event.prevent_default()
    event.stop_propagation()
    @hovered = none
    if motion.scale != 1.0 { return zoom(motion.scale) }

    // The axis stays at the bottom, so up and down move the sight and not the picture.
    @sight_depth = (@sight_depth - key_stride * motion.dy / frame.height).clamp(0.05, 0.95)
    if motion.dx != 0.0 { camera.move_by_hand(motion.x, key_stride * motion.dx, 1.0) }
  }

  <div class="plane dark">
    <svg
      id="plane"
      class="math"
      class.offering={@offer is some((_, some(_)))}
      viewBox="0 0 {@viewport.frame.width} {@viewport.frame.height + axis_height}"
      role="img"
      aria-label={label}
      on.pointerdown={if event.button == 0 { @pointers.press(event) }}
      on.pointermove={move_pointer(event)}
      on.pointerup={lift_pointer(event)}
      on.pointerleave={if not event.touch { @hovered = none }}
      on.pointercancel={@pointers.cancel(event)}
      on.wheel={turn_wheel(event)}
    >
      <Tiles viewport={@viewport} tiles={@tiles}/>
      <Domain viewport={@viewport}/>
      <Axis viewport={@viewport} tiles={@tiles}/>
      if reduced is some(form) {
        <Orbit viewport={@viewport} tiles={@tiles} reduced={form}/>
      }
      children()
      if @offer is some((tile, form)) {
        <Offer
          viewport={@viewport}
          tile={tile}
          form={form}
          verb={if @hovered is none { "Enter" } else { "Click" }}
        />
      }
      if reduced is not none and @sight is some(at) {
        <path class="sight" transform="translate({at.x} {at.y})" d="M-9 0h18M0 -9v18"/>
      }
    </svg>
    <div
      class="keys"
      role="application"
      aria-label="Move around the picture with the arrow keys"
      tabindex="0"
      on.focus={@has_focus = true}
      on.blur={@has_focus = false}
      on.keydown={press_key(event)}
    ></div>
    <div class="zoom">
      <buttons.Buttons can_zoom_in={true} can_zoom_out={true} on.zoom={zoom(value)}/>
    </div>
  </div>
}

// Returns the tile at a pixel, and the form that a click there would pick, unless it's too large.
fn offer_at(viewport: Viewport, pixel: Pixel?, reduced: Form?) -> (Tile, Form?)? {
  at = try pixel
  if at.y > viewport.frame.height - 1.0 { return none }
  tile = tile_at(viewport.point(at))
  (tile, tile.form_like(try reduced))
}
