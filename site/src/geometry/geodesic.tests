import ./viewport { Frame }

const frame = Frame { width: 800.0, height: 400.0 }
const left = Point { x: -0.6, y: 0.8 }
const right = Point { x: 0.6, y: 0.8 }

test "a hop goes over the top of its arch" {
  viewport = Viewport { frame, eye: Point { x: 0.0, y: 2.0 } }
  expect along(left, right, 0.5).hyperbolic_distance(Point { x: 0.0, y: 1.0 }) < 1e-12
  expect path_through(viewport, [left, right])
    == "M280.0 240.0A200.0 200.0 0 0 1 400.0 200.0A200.0 200.0 0 0 1 520.0 240.0"
}

test "a vertical geodesic is a line" {
  expect along(left, Point { x: -0.6, y: 1.2 }, 0.5) == Point { x: -0.6, y: 1.0 }
}

test "from very close, the foot of an arch stands upright" {
  viewport = Viewport { frame, eye: Point { x: 1.0, y: 1e-8 } }
  path = path_through(viewport, [Point { x: 1.0, y: 0.0 }, left])
  expect path.starts_with("M400.0 400.0L400.0 372.5L")
  expect path.ends_with("L400.0 -40.0L-4000.0 -4000.0")
}
