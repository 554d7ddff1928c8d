// The images of the fundamental domain under the modular group, which tile the half-plane.
import ../rules/form { Form, carries }
import ../rules/matrix { Matrix, has_rows }
import ./geodesic { arch_through, path_through }
import ./point { Point }
import ./viewport { Pixel, Viewport }

// The corners of the fundamental domain, and the middle of the arc between them.
pub const left_corner = Point { x: -0.5, y: (0.75).sqrt() }
pub const right_corner = Point { x: 0.5, y: (0.75).sqrt() }
pub const point_i = Point { x: 0.0, y: 1.0 }

// There are infinitely many tiles in any view. One that's thinner than this isn't drawn.
const thinnest_pixels = 0.8

// The image of the fundamental domain under `matrix`.
pub type Tile { pub readonly matrix: Matrix }

// A matrix and its negative give the same tile, so this picks one of the two.
pub fn Tile.new(matrix: Matrix) -> Tile {
  claim result.matrix == matrix
    or has_rows(result.matrix, (-matrix.p, -matrix.q), (-matrix.r, -matrix.s))

  Tile { matrix: if (matrix.r, matrix.s) < (0, 0) { matrix.negated() } else { matrix } }
}

pub fn Tile.standard() -> Tile { Tile(Matrix.identity()) }

pub fn tile_at(point: Point) -> Tile {
  require point.y > 0.0

  var matrix = Matrix.identity(), moved = point
  loop {
    k = moved.x.round().to_int() else panic("the viewport's limits keep a shift within an Int")
    moved.x -= F64(k)
    matrix = matrix.times(Matrix.shift(k))

    // Without the slack, rounding could flip a point of the unit circle back and forth forever.
    if moved.x.hypot(moved.y) > 1.0 - 1e-9 { return Tile(matrix) }
    moved = moved.moved_by(Matrix.flip())
    matrix = matrix.times(Matrix.flip())
  }
}

// Returns the form of this class whose root is in the tile, or none if it's past the limit.
pub fn Tile.form_like(self, reduced: Form) -> Form? {
  claim every form: Form {
    (result == form) == carries(@matrix.inverse(), reduced, form)
  }

  reduced.transformed(@matrix.inverse())
}

// Returns which of the six cosets of Γ(2) the matrix is in. Tiles that share an edge never share a
// coset, and those at one cusp alternate between 2n and 2n + 1.
pub fn Tile.coset(self) -> Int {
  claim 0 <= result < 6
  claim never panics

  [p, q, r, s] = @matrix.entries().map(entry => entry.floor_mod(2)) else never
  if r == 0 { q } else if p == 0 { 2 + s } else { 4 + s }
}

// Returns where the tile touches the real axis, or none if its cusp is at infinity.
pub fn Tile.cusp(self) -> Point? {
  if @matrix.r == 0 { return none }
  Point { x: F64(@matrix.p) / F64(@matrix.r), y: 0.0 }
}

// Returns the corners from the cusp round to the cusp. An endless tile is cut off above the view.
fn Tile.corners(self, viewport: Viewport) -> List<Point> {
  (first, second) = (left_corner.moved_by(@matrix), right_corner.moved_by(@matrix))
  if @cusp() is some(cusp) { return [cusp, first, second, cusp] }
  y = max(2.0, 1.1 * viewport.eye.y)
  [Point { x: first.x, y }, first, second, Point { x: second.x, y }]
}

pub fn Tile.outline(self, viewport: Viewport) -> Text {
  path_through(viewport, @corners(viewport)) + "Z"
}

// Spreads out from a row of points across the view, so the work is the same at any zoom.
pub fn visible_tiles(viewport: Viewport) -> List<Tile> {
  var waiting = List.filled_by(5, at => {
    tile_at(viewport.point(Pixel { x: viewport.frame.width * F64(at) / 4.0, y: 0.0 }))
  })

  var seen = Set<Tile>(), tiles = List<Tile>()
  while waiting.pop() is some(tile) {
    if seen.has(tile) or tile.is_too_thin(viewport) or tile.is_outside(viewport) { continue }
    seen.add(tile)
    tiles.push(tile)
    for crossing in [Matrix.shift(1), Matrix.shift(-1), Matrix.flip()] {
      waiting.push(Tile(tile.matrix.times(crossing)))
    }
  }

  tiles
}

// A tile is thickest at its far end, and narrows with the square of the distance to its cusp.
fn Tile.is_too_thin(self, viewport: Viewport) -> Bool {
  var thickness = point_i.moved_by(@matrix).y
  if @cusp() is some(cusp) {
    distance = max(cusp.x - viewport.left(), viewport.right() - cusp.x).hypot(viewport.eye.y)
    thickness = min(thickness, (F64(@matrix.r) * distance).powi(2))
  }

  thickness * viewport.scale() < thinnest_pixels
}

// A tile is outside the view if it's all to one side, or if it arches right over it.
fn Tile.is_outside(self, viewport: Viewport) -> Bool {
  corners = @corners(viewport)
  top_left = Point { x: viewport.left(), y: viewport.eye.y }
  top_right = Point { x: viewport.right(), y: viewport.eye.y }
  corners.all(corner => corner.x < top_left.x)
    or corners.all(corner => corner.x > top_right.x)
    or 3.any_below(
      at => arch_through(corners[at], corners[at + 1]) is some(edge)
        and edge.covers(top_left)
        and edge.covers(top_right)
        and not edge.covers(Point { x: 0.0, y: 2.0 }.moved_by(@matrix))
    )
}
