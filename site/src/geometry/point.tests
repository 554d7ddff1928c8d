import ../rules/reduction { reduce }
import ../rules/samples { form_of }

expect root_of(form_of(2, -2, 5)) == Point { x: 0.5, y: 1.5 }

test "each step's matrix takes its root back to the first one" {
  start = form_of(24, -67, 47)
  for step in reduce(start).steps {
    expect root_of(step.form).moved_by(step.matrix).hyperbolic_distance(root_of(start)) < 1e-12
  }
}

test "i is halfway from any point to its flip" {
  start = Point { x: 0.3, y: 1e-6 }
  middle = start.toward(start.moved_by(Matrix.flip()), 0.5)
  expect middle.hyperbolic_distance(Point { x: 0.0, y: 1.0 }) < 1e-9
}
