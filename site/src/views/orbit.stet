// The other forms of a class, which has a root in every tile.
import ../geometry/geodesic { place }
import ../geometry/point { Point, root_of }
import ../geometry/tiling { Tile }
import ../geometry/viewport { Viewport }
import ../rules/form { Form }
import ../text/notation
import ./picking { Offer }

// Below this height the dots would run together.
const lowest_dot_pixels = 7.0

pub view Orbit(viewport: Viewport, tiles: [Tile], reduced: Form) {
  live roots = tiles
    .map(tile => root_of(reduced).moved_by(tile.matrix))
    .filter(root => root.y * viewport.scale() >= lowest_dot_pixels)

  <path class="orbit" d={dots(viewport, @roots)}/>
}

// Returns one path for any number of points. Each is a line of no length, drawn by its round cap.
pub fn dots(viewport: Viewport, points: [Point]) -> Text {
  points.filter(point => viewport.shows(point)).map(point => "M{place(viewport, point)}h0").join("")
}

// The tile under the pointer or the sight.
pub view OfferedTile(viewport: Viewport, offer: Offer, verb: Str) {
  <path class="offered-tile" d={offer.tile.outline(viewport)}/>
  if offer.form is some(offered) {
    <path class="offered-root" d={dots(viewport, [root_of(offered)])}/>
  }
  <text id="offer" class="outlined" x="16" y="28">
    match offer.form {
      some(offered) => "{verb} for {notation.triple(offered)}"
      none => "This tile's form is too large."
    }
  </text>
}
