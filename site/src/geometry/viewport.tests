const frame = Frame { width: 800.0, height: 400.0 }
const sample = Viewport { frame, eye: Point { x: 1.0, y: 2.0 } }

expect sample.pixel(Point { x: 0.0, y: 0.5 }) == Pixel { x: 200.0, y: 300.0 }
expect sample.point(Pixel { x: 200.0, y: 300.0 }) == Point { x: 0.0, y: 0.5 }

test "the column that is held stays under the pointer" {
  moved = sample.moved(230.0, 30.0, 2.0)
  expect moved.eye.y == 1.0 and moved.pixel(Point { x: 0.0, y: 0.5 }).x.is_near(230.0, 1e-9)
}

test "a fitted view shows every point" (xs: List<i16>, y: u16) {
  points = xs.map(x => Point { x: F64(x), y: F64(y) })
  expect points.all(point => frame.showing(points).shows(point))
}
