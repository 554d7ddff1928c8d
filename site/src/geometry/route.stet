// The way that a form's root takes to the fundamental domain.
import ../rules/reduction { Reduction }
import ./point { Point, root_of }

// Returns points such that a view of them all shows the whole route.
pub fn landmarks(reduction: Reduction) -> List<Point> {
  reduction.steps.map(step => root_of(step.form))
}
