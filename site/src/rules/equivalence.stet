// Whether some matrix of determinant one carries one form to another.
import ./form { Form, carries }
import ./lemmas { entries_are_small, inverse_carries_back, product_carries_on }
import ./matrix { Matrix, is_product }
import ./reduction { reduce }
import ./uniqueness { reduced_form_is_unique }

// Mirror images reduce to (a, b, c) and (a, −b, c), so only a determinant of −1 joins them.
pub type Verdict = equivalent(Matrix) | mirror_images | other_class | other_discriminant

pub fn compare(first: Form, second: Form) -> Verdict {
  spec f = reduce(first).end().form
  spec g = reduce(second).end().form
  claim (result is :equivalent(_)) == (f == g)
  claim (result is :mirror_images) == (f != g and f.a == g.a and f.b == -g.b and f.c == g.c)
  claim if result is :equivalent(matrix) { carries(matrix, first, second) }
  claim (result is :other_discriminant) == (first.discriminant() != second.discriminant())

  // The matrix reduces the first form, and then undoes the reduction of the second.
  claim if result is :equivalent(matrix) {
    is_product(matrix, reduce(first).end().matrix, reduce(second).end().matrix.inverse())
  }

  claim terminates
  claim never panics

  (left, right) = (reduce(first).end(), reduce(second).end())
  if left.form == right.form {
    proof entries_are_small(left.matrix, first, left.form)
    proof entries_are_small(right.matrix, second, right.form)
    proof inverse_carries_back(right.matrix, second, right.form)
    proof product_carries_on(left.matrix, right.matrix.inverse(), first, left.form, second)
    return :equivalent(left.matrix.times(right.matrix.inverse()))
  }

  if first.discriminant() != second.discriminant() { return :other_discriminant }
  if left.form.a == right.form.a and left.form.b == -right.form.b {
    proof discriminant_fixes_c(left.form, right.form)
    :mirror_images
  } else {
    :other_class
  }
}

// Two forms that really are equivalent are never called anything else.
pub proof fn no_equivalence_is_missed(matrix: Matrix, first: Form, second: Form) {
  require carries(matrix, first, second)

  claim compare(first, second) is :equivalent(_)

  // Go from one reduced form back to the first form, across to the second, and on to the other.
  (left, right) = (reduce(first).end(), reduce(second).end())
  entries_are_small(left.matrix, first, left.form)
  inverse_carries_back(left.matrix, first, left.form)
  back = left.matrix.inverse()
  product_carries_on(back, matrix, left.form, first, second)
  across = back.times(matrix)
  product_carries_on(across, right.matrix, left.form, second, right.form)
  reduced_form_is_unique(across.times(right.matrix), left.form, right.form)
}

proof fn discriminant_fixes_c(first: Form, second: Form) {
  require first.a == second.a and first.b == -second.b
  require first.discriminant() == second.discriminant()

  claim first.c == second.c
}
