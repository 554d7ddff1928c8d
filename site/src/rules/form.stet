// Positive definite binary quadratic forms, and what a change of variables does to one.
import ./matrix { Matrix }
import ./proofs/substitution { entries_are_small }

// Up to this size a discriminant fits in 64 bits, and floats can still draw a root in its tile.
pub const max_coefficient = 1_000_000_000

pub type Outer = Int where 1 <= it <= max_coefficient

// This range refuses no form, since it follows from b² < 4ac.
pub type Middle = Int where -2 * max_coefficient <= it <= 2 * max_coefficient

// The form ax² + bxy + cy².
pub data Form { a: Outer, b: Middle, c: Outer } where b * b < 4 * a * c

// Returns the form, or none if it isn't positive definite or is too large.
pub fn Form.checked(a: Int, b: Int, c: Int) -> Form? {
  spec fits = 1 <= a <= max_coefficient and 1 <= c <= max_coefficient
  claim (result is not none) == (fits and b * b < 4 * a * c)
  claim if result is some(form) { form.a == a and form.b == b and form.c == c }

  (first, middle, last) = (try Outer.of(a), try Middle.of(b), try Outer.of(c))
  if middle * middle >= 4 * first * last { return none }
  Form { a: first, b: middle, c: last }
}

pub fn Form.discriminant(self) -> Int {
  // This is the spec's formula. The lemma `discriminant_completes_the_square` checks it.
  claim result == @b * @b - 4 * @a * @c
  claim result < 0 and result.floor_mod(4) <= 1
  claim never panics

  @b * @b - 4 * @a * @c
}

// On the boundary, where |b| = a or a = c, the forms with b and −b are equivalent. Only the one
// with b ≥ 0 counts as reduced.
pub fn Form.is_reduced(self) -> Bool {
  spec is_on_boundary = @b == @a or @b == -@a or @a == @c
  claim result == (max(@b, -@b) <= @a <= @c and (@b >= 0 or not is_on_boundary))

  -@a < @b <= @a and (@a < @c or (@a == @c and @b >= 0))
}

// Says whether a reduced form's root is on the boundary of the fundamental domain.
pub fn Form.is_on_boundary(self) -> Bool {
  claim if @is_reduced() { result == not (max(@b, -@b) < @a < @c) }

  @b == @a or @a == @c
}

// Returns the form after this change of variables, or none if that's past the limit.
pub fn Form.transformed(self, matrix: Matrix) -> Form? {
  claim if result is some(form) { carries(matrix, self, form) }
  claim every form: Form {
    if carries(matrix, self, form) { result == form }
  } by {
    entries_are_small(matrix, self, form)
  }

  claim never panics

  // A larger entry can't give a form within the limit, as the lemma `entries_are_small` shows.
  if not matrix.entries().all(entry => Middle.of(entry) is not none) { return none }
  (p, q, r, s) = (i128(matrix.p), i128(matrix.q), i128(matrix.r), i128(matrix.s))
  Form.checked(
    try Int.of(p * p * @a + p * r * @b + r * r * @c),
    try Int.of(2 * p * q * @a + (p * s + q * r) * @b + 2 * r * s * @c),
    try Int.of(q * q * @a + q * s * @b + s * s * @c),
  )
}

// This says that from(px + qy, rx + sy) is to(x, y), coefficient by coefficient.
pub spec fn carries(matrix: Matrix, from: Form, to: Form) -> Bool {
  (p, q, r, s) = (matrix.p, matrix.q, matrix.r, matrix.s)
  to.a == from.a * p * p + from.b * p * r + from.c * r * r
    and to.b == 2 * from.a * p * q + from.b * (p * s + q * r) + 2 * from.c * r * s
    and to.c == from.a * q * q + from.b * q * s + from.c * s * s
}
