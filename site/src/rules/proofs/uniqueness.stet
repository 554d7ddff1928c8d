// Gauss's theorem that a class has only one reduced form. Nothing here runs. It's what lets the
// page say that two forms are not equivalent.
import ../form { Form, carries }
import ../matrix { Matrix }
import ./substitution {
  carrying_keeps_discriminant, entries_are_small, inverse_carries_back, value_at,
}

pub proof fn reduced_form_is_unique(matrix: Matrix, from: Form, to: Form) {
  require from.is_reduced() and to.is_reduced() and carries(matrix, from, to)

  claim from == to

  entries_are_small(matrix, from, to)
  outer_coefficients_are_least(matrix, from, to)
  outer_coefficients_are_least(matrix.inverse(), to, from)

  // The forms have the same a and c, so the discriminant fixes b but for its sign.
  carrying_keeps_discriminant(matrix, from, to)

  // On the boundary neither b is negative. Off it, the matrix has to be a shift.
  if from.a < from.c {
    if matrix.r != 0 { value_is_at_least_c(from, matrix.p, matrix.r) }
    prove matrix.r == 0
    prove to.b == from.b + 2 * from.a * (matrix.p * matrix.q)
    prove matrix.p * matrix.q == 0
  }
}

// No form in the class has a smaller a or a smaller max(a, c) than a reduced one.
proof fn outer_coefficients_are_least(matrix: Matrix, from: Form, to: Form) {
  require from.is_reduced() and carries(matrix, from, to)

  claim from.a <= to.a and from.c <= max(to.a, to.c)

  if matrix.r != 0 {
    value_is_at_least_c(from, matrix.p, matrix.r)
  } else {
    value_is_at_least_c(from, matrix.q, matrix.s)
  }
}

proof fn value_is_at_least_c(form: Form, x: Int, y: Int) {
  require form.is_reduced() and y != 0

  claim value_at(form, x, y) >= form.c

  // Since |b| ≤ a, the value is at least a(x² − |xy| + y²) + (c − a)y².
  cross = max(x * y, -x * y)

  // No square is negative, so x² + y² ≥ 2|xy|.
  prove (x - y) * (x - y) >= 0 and (x + y) * (x + y) >= 0

  // Since y isn't 0, that leaves at least 1.
  prove x * x - cross + y * y >= 1

  // The first of those terms is at least a, and the second is at least c − a.
  prove form.a * (x * x - cross + y * y) >= form.a and (form.c - form.a) * y * y >= form.c - form.a
}
