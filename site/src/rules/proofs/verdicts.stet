// Why the verdicts of `compare` are right. Nothing here runs.
import ../equivalence { compare }
import ../form { Form, carries }
import ../matrix { Matrix }
import ../reduction { reduce }
import ./substitution { entries_are_small, inverse_carries_back, product_carries_on }
import ./uniqueness { reduced_form_is_unique }

// Two forms that really are equivalent are never called anything else.
pub proof fn no_equivalence_is_missed(matrix: Matrix, first: Form, second: Form) {
  require carries(matrix, first, second)

  claim compare(first, second) is :equivalent(_)

  // Go from one reduced form back to the first form, across to the second, and on to the other.
  (left, right) = (reduce(first).end(), reduce(second).end())
  entries_are_small(left.matrix, first, left.form)
  inverse_carries_back(left.matrix, first, left.form)
  back = left.matrix.inverse()
  product_carries_on(back, matrix, left.form, first, second)
  across = back.times(matrix)
  product_carries_on(across, right.matrix, left.form, second, right.form)
  reduced_form_is_unique(across.times(right.matrix), left.form, right.form)
}

pub proof fn discriminant_fixes_c(first: Form, second: Form) {
  require first.a == second.a and first.b == -second.b
  require first.discriminant() == second.discriminant()

  claim first.c == second.c
}
