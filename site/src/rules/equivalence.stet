// Whether some matrix of determinant one carries one form to another.
import ./form { Form, carries }
import ./matrix { Matrix, is_product }
import ./proofs/substitution { entries_are_small, inverse_carries_back, product_carries_on }
import ./proofs/verdicts { discriminant_fixes_c }
import ./reduction { reduce }

// Mirror images reduce to (a, b, c) and (a, −b, c), so only a determinant of −1 joins them.
pub type Verdict = equivalent(Matrix) | mirror_images | other_class | other_discriminant

pub fn compare(f: Form, g: Form) -> Verdict {
  spec of_f = reduce(f).end().form
  spec of_g = reduce(g).end().form
  claim (result is :equivalent(_)) == (of_f == of_g)
  claim (result is :mirror_images)
    == (of_f != of_g and of_f.a == of_g.a and of_f.b == -of_g.b and of_f.c == of_g.c)
  claim if result is :equivalent(matrix) { carries(matrix, f, g) }
  claim (result is :other_discriminant) == (f.discriminant() != g.discriminant())

  // The matrix reduces f, and then undoes the reduction of g.
  claim if result is :equivalent(matrix) {
    is_product(matrix, reduce(f).end().matrix, reduce(g).end().matrix.inverse())
  }

  claim terminates
  claim never panics

  (left, right) = (reduce(f).end(), reduce(g).end())
  if left.form == right.form {
    proof entries_are_small(left.matrix, f, left.form)
    proof entries_are_small(right.matrix, g, right.form)
    proof inverse_carries_back(right.matrix, g, right.form)
    proof product_carries_on(left.matrix, right.matrix.inverse(), f, left.form, g)
    return :equivalent(left.matrix.times(right.matrix.inverse()))
  }

  if f.discriminant() != g.discriminant() { return :other_discriminant }
  if left.form.a == right.form.a and left.form.b == -right.form.b {
    proof discriminant_fixes_c(left.form, right.form)
    :mirror_images
  } else {
    :other_class
  }
}
