// Offers the form in the tile that's aimed at, and picks it at a click, a tap or Enter.
import ../geometry/tiling { Tile, tile_at }
import ../geometry/viewport { Pixel }
import ../rules/form { Form }
import ../state/camera
import ./stray_clicks

// A tile has no form if that would be past the limit.
pub data Offer { tile: Tile, form: Form? }

// The forms are those of the class of `reduced`, and without that nothing is offered.
pub helper tile_picker(reduced: Form?, sight: Pixel?, on.pick: Form) {
  var hovered: Pixel? = none

  // The pointer comes before the keys' sight.
  pub live is_by_pointer = @hovered is not none
  pub live offer = offer_at(if @is_by_pointer { @hovered } else { sight }, reduced)

  // A mark that a tap left would otherwise linger over the next form's picture.
  task unmark {
    restart on reduced

    @hovered = none
  }

  pub fn hover(pixel: Pixel?) { @hovered = pixel }

  pub fn tap(pixel: Pixel) { stray_clicks.pick_tile_unless_stray(() => pick_at(pixel)) }

  pub fn pick_offered() {
    if @offer?.form is some(form) { on.pick(form) }
  }

  fn pick_at(pixel: Pixel) -> Bool {
    tapped = offer_at(pixel, reduced) else return false

    // A finger can't hover, so a tile that has no form to pick stays marked after the tap.
    @hovered = if tapped.form is none { pixel } else { none }
    form = tapped.form else return false
    on.pick(form)
    true
  }
}

fn offer_at(pixel: Pixel?, reduced: Form?) -> Offer? {
  at = try pixel
  if at.y > camera.viewport.frame.height - 1.0 { return none }
  tile = tile_at(camera.viewport.point(at))
  Offer { tile, form: tile.form_like(try reduced) }
}
