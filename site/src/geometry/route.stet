// The way that a form's root takes to the fundamental domain.
import ../rules/reduction { Reduction }
import ./geodesic { summit }
import ./point { Point, root_of }

// Returns points such that a view of them all shows the whole route. A hop can arch above both of
// its ends, so the stops aren't enough.
pub fn landmarks(reduction: Reduction) -> List<Point> {
  stops = reduction.steps.map(step => root_of(step.form))
  var points = copy stops
  for at in 1..stops.size {
    if summit(stops[at - 1], stops[at]) is some(top) { points.push(top) }
  }

  points
}
