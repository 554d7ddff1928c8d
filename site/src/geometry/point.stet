// Points of the upper half-plane. These are floats, so they're only for drawing and decide nothing.
import ../rules/form { Form }
import ../rules/matrix { Matrix }

pub data Point { x: F64, y: F64 }

// Returns the root of aτ² + bτ + c that is above the real axis.
pub fn root_of(form: Form) -> Point {
  twice_a = F64(2 * form.a)
  Point { x: F64(-form.b) / twice_a, y: F64(-form.discriminant()).sqrt() / twice_a }
}

// Returns (pτ + q) / (rτ + s).
pub fn Point.moved_by(self, matrix: Matrix) -> Point {
  (p, q, r, s) = (F64(matrix.p), F64(matrix.q), F64(matrix.r), F64(matrix.s))
  norm = (r * @x + s) * (r * @x + s) + r * r * @y * @y
  Point { x: ((p * @x + q) * (r * @x + s) + p * r * @y * @y) / norm, y: @y / norm }
}

pub fn Point.hyperbolic_distance(self, to: Point) -> F64 {
  2.0 * ((to.x - @x).hypot(to.y - @y) / (2.0 * (@y * to.y).sqrt())).asinh()
}

// Returns the point on the geodesic that is this share of the hyperbolic distance to `to`.
pub fn Point.toward(self, to: Point, share: F64) -> Point {
  distance = @hyperbolic_distance(to)
  if distance < 1e-9 { return to }

  // On the hyperboloid, where a point is (1/y, x/y, …), a geodesic is a weighted sum of its ends.
  near = ((1.0 - share) * distance).sinh() / @y
  far = (share * distance).sinh() / to.y
  Point { x: (near * @x + far * to.x) / (near + far), y: distance.sinh() / (near + far) }
}
