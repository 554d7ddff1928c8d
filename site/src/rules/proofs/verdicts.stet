// Why the verdicts of `compare` are right. Nothing here runs.
import ../equivalence { compare }
import ../form { Form, carries }
import ../matrix { Matrix }
import ../reduction { reduce }
import ./substitution { entries_are_small, inverse_carries_back, product_carries_on }
import ./uniqueness { reduced_form_is_unique }

// Two forms that really are equivalent are never called anything else.
pub proof fn no_equivalence_is_missed(matrix: Matrix, f: Form, g: Form) {
  require carries(matrix, f, g)

  claim compare(f, g) is :equivalent(_)

  // Go from one reduced form back to f, across to g, and on to the other.
  (left, right) = (reduce(f).end(), reduce(g).end())
  entries_are_small(left.matrix, f, left.form)
  inverse_carries_back(left.matrix, f, left.form)
  back = left.matrix.inverse()
  product_carries_on(back, matrix, left.form, f, g)
  across = back.times(matrix)
  product_carries_on(across, right.matrix, left.form, g, right.form)
  reduced_form_is_unique(across.times(right.matrix), left.form, right.form)
}

pub proof fn discriminant_fixes_c(f: Form, g: Form) {
  require f.a == g.a and f.b == -g.b
  require f.discriminant() == g.discriminant()

  claim f.c == g.c
}
