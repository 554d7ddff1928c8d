// Positive definite binary quadratic forms, and what a change of variables does to one.
import ./matrix { Matrix }

// Up to this size a discriminant fits in 64 bits, and floats can still draw a root in its tile.
pub const max_coefficient = 1_000_000_000

pub type Outer = Int where 1 <= it <= max_coefficient

// This range refuses no form, since it follows from b² < 4ac.
pub type Middle = Int where -2 * max_coefficient <= it <= 2 * max_coefficient

// The form ax² + bxy + cy².
pub data Form { a: Outer, b: Middle, c: Outer } where b * b < 4 * a * c

// Returns the form, or none if it isn't positive definite or is too large.
pub fn Form.checked(a: Int, b: Int, c: Int) -> Form? {
  spec fits = 1 <= a <= max_coefficient and 1 <= c <= max_coefficient
  claim (result is not none) == (fits and b * b < 4 * a * c)
  claim if result is some(form) { form.a == a and form.b == b and form.c == c }

  (first, middle, last) = (try Outer.of(a), try Middle.of(b), try Outer.of(c))
  if middle * middle >= 4 * first * last { return none }
  Form { a: first, b: middle, c: last }
}

pub fn Form.discriminant(self) -> Int { @b * @b - 4 * @a * @c }

// On the boundary, where |b| = a or a = c, the forms with b and −b are equivalent. Only the one
// with b ≥ 0 counts as reduced.
pub fn Form.is_reduced(self) -> Bool {
  spec is_on_boundary = @b == @a or @b == -@a or @a == @c
  claim result == (max(@b, -@b) <= @a <= @c and (@b >= 0 or not is_on_boundary))

  -@a < @b <= @a and (@a < @c or (@a == @c and @b >= 0))
}

// This says that from(px + qy, rx + sy) is to(x, y), coefficient by coefficient.
pub spec fn carries(matrix: Matrix, from: Form, to: Form) -> Bool {
  (p, q, r, s) = (matrix.p, matrix.q, matrix.r, matrix.s)
  to.a == from.a * p * p + from.b * p * r + from.c * r * r
    and to.b == 2 * from.a * p * q + from.b * (p * s + q * r) + 2 * from.c * r * s
    and to.c == from.a * q * q + from.b * q * s + from.c * s * s
}

pub spec fn value_at(form: Form, x: Int, y: Int) -> Int {
  form.a * x * x + form.b * x * y + form.c * y * y
}

// A slip in `carries` would spoil every claim that uses it, so this ties it to plain substitution.
pub proof fn carrying_is_substitution(matrix: Matrix, from: Form, to: Form, x: Int, y: Int) {
  require carries(matrix, from, to)

  claim value_at(to, x, y)
    == value_at(from, matrix.p * x + matrix.q * y, matrix.r * x + matrix.s * y)
}

pub proof fn carrying_keeps_discriminant(matrix: Matrix, from: Form, to: Form) {
  require carries(matrix, from, to)

  claim to.discriminant() == from.discriminant()
}

// This is why no product of matrices overflows.
pub proof fn entries_are_small(matrix: Matrix, from: Form, to: Form) {
  require carries(matrix, from, to)

  claim is_small(matrix.p) and is_small(matrix.q) and is_small(matrix.r) and is_small(matrix.s)

  small_value_has_small_point(from, matrix.p, matrix.r)
  small_value_has_small_point(from, matrix.q, matrix.s)
}

pub spec fn is_small(n: Int) -> Bool { -2 * max_coefficient <= n <= 2 * max_coefficient }

proof fn small_value_has_small_point(form: Form, x: Int, y: Int) {
  require 1 <= value_at(form, x, y) <= max_coefficient

  claim is_small(x) and is_small(y)

  // Complete the square, in each variable.
  (a, b, c) = (form.a, form.b, form.c)
  (gap, value) = (4 * a * c - b * b, value_at(form, x, y))
  prove 4 * a * value == (2 * a * x + b * y) * (2 * a * x + b * y) + gap * y * y
  prove 4 * c * value == (2 * c * y + b * x) * (2 * c * y + b * x) + gap * x * x
  term_is_small(a, value, 2 * a * x + b * y, gap, y)
  term_is_small(c, value, 2 * c * y + b * x, gap, x)
}

proof fn term_is_small(outer: Int, value: Int, rest: Int, gap: Int, n: Int) {
  require 1 <= outer <= max_coefficient and 1 <= value <= max_coefficient and gap >= 1
  require 4 * outer * value == rest * rest + gap * n * n

  claim is_small(n)

  mul_monotonic(1, gap, n * n)
  prove n * n <= 4 * max_coefficient * max_coefficient
}
