// What part of the half-plane the picture shows. The real axis is always its bottom edge, so that
// every pan and zoom is a hyperbolic isometry.
import ./point { Point }

// These leave room for the root of any form, and keep a pixel far larger than a float's error.
const farthest = 1e5
const lowest = 1e-9
const highest = 1e6

// The size of the picture in pixels, down to the real axis.
pub data Frame { width: F64, height: F64 }

pub data Pixel { x: F64, y: F64 }

// `eye` is the point at the middle of the picture's top edge.
pub data Viewport { frame: Frame, eye: Point }

// Returns a view of all the points, and of the foot of the fundamental domain.
pub fn Frame.showing(self, points: [Point]) -> Viewport {
  var left = -0.5, right = 0.5, top = 1.5
  for point in points {
    (left, right, top) = (min(left, point.x), max(right, point.x), max(top, point.y))
  }

  height = 1.25 * max(top, (right - left) * @height / @width)
  Viewport { frame: self, eye: Point { x: (left + right) / 2.0, y: height } }
}

// Returns the number of pixels to a unit.
pub fn Viewport.scale(self) -> F64 { @frame.height / @eye.y }

pub fn Viewport.left(self) -> F64 { @eye.x - @frame.width / 2.0 / @scale() }

pub fn Viewport.right(self) -> F64 { @eye.x + @frame.width / 2.0 / @scale() }

pub fn Viewport.pixel(self, point: Point) -> Pixel {
  Pixel { x: (point.x - @left()) * @scale(), y: @frame.height - point.y * @scale() }
}

pub fn Viewport.point(self, pixel: Pixel) -> Point {
  Point { x: @left() + pixel.x / @scale(), y: (@frame.height - pixel.y) / @scale() }
}

pub fn Viewport.shows(self, point: Point) -> Bool {
  @left() <= point.x <= @right() and point.y <= @eye.y
}

// Slides the picture `dx` pixels to the right, and then enlarges it about the column `x`.
pub fn Viewport.moved(self, x: F64, dx: F64, factor: F64) -> Viewport {
  held = @left() + (x - dx) / @scale()
  height = (@eye.y / factor).clamp(lowest * max(1.0, held.abs()), highest)
  middle = held + (@frame.width / 2.0 - x) * height / @frame.height
  Viewport { ..self, eye: Point { x: middle.clamp(-farthest, farthest), y: height } }
}
