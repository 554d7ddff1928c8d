import ../rules/reduction { reduce }
import ../rules/samples { form_of }
import ./geodesic { along }
import ./viewport { Frame }

type Side = Int where 200 <= it <= 1000

test "a view of the landmarks shows the root all through every hop" (
  a: u8,
  b: i16,
  spare: u16,
  width: Side,
  height: Side,
) {
  // The least c that makes the form definite puts the root near the axis, and `spare` raises it.
  first = Int(a) + 1
  reduction = reduce(form_of(first, b, Int(b) * b / (4 * first) + 1 + spare))
  viewport = Frame { width: F64(width), height: F64(height) }.showing(landmarks(reduction))
  stops = reduction.steps.map(step => root_of(step.form))
  for at in 1..stops.size {
    for tenths in 0..=10 {
      expect viewport.shows(along(stops[at - 1], stops[at], F64(tenths) / 10.0))
    }
  }
}
