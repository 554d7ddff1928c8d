// Facts about changes of variables, which the other proofs share. Nothing here runs.
import ../form { Form, carries, max_coefficient }
import ../matrix { Matrix }

pub spec fn value_at(form: Form, x: Int, y: Int) -> Int {
  form.a * x * x + form.b * x * y + form.c * y * y
}

// A slip in `carries` would spoil every claim that uses it, so this ties it to plain substitution.
pub proof fn carrying_is_substitution(matrix: Matrix, from: Form, to: Form, x: Int, y: Int) {
  require carries(matrix, from, to)

  claim value_at(to, x, y)
    == value_at(from, matrix.p * x + matrix.q * y, matrix.r * x + matrix.s * y)
}

// This fixes the discriminant by the form's values, without using its formula.
pub proof fn discriminant_completes_the_square(form: Form, x: Int, y: Int) {
  spec linear = 2 * form.a * x + form.b * y
  claim 4 * form.a * value_at(form, x, y) == linear * linear - form.discriminant() * y * y
}

pub proof fn carrying_keeps_discriminant(matrix: Matrix, from: Form, to: Form) {
  require carries(matrix, from, to)

  claim to.discriminant() == from.discriminant()
}

pub proof fn inverse_carries_back(matrix: Matrix, from: Form, to: Form) {
  require carries(matrix, from, to)

  claim carries(matrix.inverse(), to, from)
}

pub proof fn product_carries_on(first: Matrix, second: Matrix, from: Form, via: Form, to: Form) {
  require carries(first, from, via) and carries(second, via, to)

  claim sum_fits(first.p, second.p, first.q, second.r)
    and sum_fits(first.p, second.q, first.q, second.s)
  claim sum_fits(first.r, second.p, first.s, second.r)
    and sum_fits(first.r, second.q, first.s, second.s)
  claim carries(first.times(second), from, to)

  entries_are_small(first, from, via)
  entries_are_small(second, via, to)
}

// This says that wx + yz can be worked out without overflow.
pub spec fn sum_fits(w: Int, x: Int, y: Int, z: Int) -> Bool {
  most = 4 * max_coefficient * max_coefficient
  -most <= w * x <= most and -most <= y * z <= most
}

// This is why no product of matrices overflows.
pub proof fn entries_are_small(matrix: Matrix, from: Form, to: Form) {
  require carries(matrix, from, to)

  claim is_small_entry(matrix.p)
    and is_small_entry(matrix.q)
    and is_small_entry(matrix.r)
    and is_small_entry(matrix.s)

  small_value_has_small_point(from, matrix.p, matrix.r)
  small_value_has_small_point(from, matrix.q, matrix.s)
}

pub spec fn is_small_entry(n: Int) -> Bool { -2 * max_coefficient <= n <= 2 * max_coefficient }

pub proof fn small_value_has_small_point(form: Form, x: Int, y: Int) {
  require 1 <= value_at(form, x, y) <= max_coefficient

  claim is_small_entry(x) and is_small_entry(y)

  // Complete the square, in each variable.
  (a, b, c) = (form.a, form.b, form.c)
  (gap, value) = (4 * a * c - b * b, value_at(form, x, y))
  term_is_small(a, value, 2 * a * x + b * y, gap, y)
  term_is_small(c, value, 2 * c * y + b * x, gap, x)
}

proof fn term_is_small(outer: Int, value: Int, rest: Int, gap: Int, n: Int) {
  require 1 <= outer <= max_coefficient and 1 <= value <= max_coefficient and gap >= 1
  require 4 * outer * value == rest * rest + gap * n * n

  claim is_small_entry(n)
}
