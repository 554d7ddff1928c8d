// Forms for the tests, and a plain check of a change of variables that shares no code with the
// rules.
import ./form { Form, Outer }
import ./matrix { Matrix }

pub fn form_of(a: Int, b: Int, c: Int) -> Form { Form { a, b, c } }

// Returns a form whose discriminant is nearly as close to 0 as a and c allow, so that its root is
// close to the real axis and takes many moves.
pub fn thin_form(a: Outer, c: Outer, is_b_negative: Bool) -> Form {
  b = (4 * a * c - 1).isqrt()
  form_of(a, if is_b_negative { -b } else { b }, c)
}

fn evaluate(f: Form, x: i128, y: i128) -> i128 { x * x * f.a + x * y * f.b + y * y * f.c }

// A form is fixed by its values at these three points.
pub fn substitutes(matrix: Matrix, from: Form, to: Form) -> Bool {
  [(1, 0), (0, 1), (1, 1)].all(
    ((x, y)) => evaluate(to, x, y)
      == evaluate(from, matrix.p * x + matrix.q * y, matrix.r * x + matrix.s * y)
  )
}
