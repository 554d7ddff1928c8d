// Whether some matrix of determinant one carries one form to another.
import ./form { Form, carries }
import ./matrix { Matrix, is_product }
import ./proofs/substitution { entries_are_small, inverse_carries_back, product_carries_on }
import ./proofs/verdicts { discriminant_fixes_c }
import ./reduction { reduce }

// Mirror images reduce to (a, b, c) and (a, −b, c), so only a determinant of −1 joins them.
pub type Verdict = equivalent(Matrix) | mirror_images | other_class | other_discriminant

pub fn compare(first: Form, second: Form) -> Verdict {
  spec f = reduce(first).end().form
  spec g = reduce(second).end().form
  claim (result is :equivalent(_)) == (f == g)
  claim (result is :mirror_images) == (f != g and f.a == g.a and f.b == -g.b and f.c == g.c)
  claim if result is :equivalent(matrix) { carries(matrix, first, second) }
  claim (result is :other_discriminant) == (first.discriminant() != second.discriminant())

  // The matrix reduces the first form, and then undoes the reduction of the second.
  claim if result is :equivalent(matrix) {
    is_product(matrix, reduce(first).end().matrix, reduce(second).end().matrix.inverse())
  }

  claim terminates
  claim never panics

  (left, right) = (reduce(first).end(), reduce(second).end())
  if left.form == right.form {
    proof entries_are_small(left.matrix, first, left.form)
    proof entries_are_small(right.matrix, second, right.form)
    proof inverse_carries_back(right.matrix, second, right.form)
    proof product_carries_on(left.matrix, right.matrix.inverse(), first, left.form, second)
    return :equivalent(left.matrix.times(right.matrix.inverse()))
  }

  if first.discriminant() != second.discriminant() { return :other_discriminant }
  if left.form.a == right.form.a and left.form.b == -right.form.b {
    proof discriminant_fixes_c(left.form, right.form)
    :mirror_images
  } else {
    :other_class
  }
}
