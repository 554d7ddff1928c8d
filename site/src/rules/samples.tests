// Forms for the tests, and a plain check of a change of variables that shares no code with the
// rules.
import ./classes { Listable, common_factor, reduced_forms }
import ./form { Form, Outer }
import ./matrix { Matrix }

pub fn form_of(a: Int, b: Int, c: Int) -> Form { Form { a, b, c } }

// Returns a form whose discriminant is nearly as close to 0 as a and c allow, so that its root is
// close to the real axis and takes many moves.
pub fn thin_form(a: Outer, c: Outer, is_b_negative: Bool) -> Form {
  b = (4 * a * c - 1).isqrt()
  form_of(a, if is_b_negative { -b } else { b }, c)
}

pub fn evaluate(f: Form, x: i128, y: i128) -> i128 { x * x * f.a + x * y * f.b + y * y * f.c }

// A form is fixed by its values at these three points.
pub fn substitutes(matrix: Matrix, from: Form, to: Form) -> Bool {
  [(1, 0), (0, 1), (1, 1)].all(
    ((x, y)) => evaluate(to, x, y)
      == evaluate(from, matrix.p * x + matrix.q * y, matrix.r * x + matrix.s * y)
  )
}

pub fn primitive_forms(discriminant: Listable) -> List<Form> {
  reduced_forms(discriminant).filter(form => common_factor(form) == 1)
}

// Finds the composite of two reduced forms from its definition, by trying values of B in turn.
pub fn composite_by_search(f: Form, g: Form) -> Form {
  d = f.b * f.b - 4 * f.a * f.c
  m = (f.b + g.b) / 2
  e = f.a.gcd(g.a).gcd(m)
  a = f.a * g.a / (e * e)
  var found = List<Form>()
  var b = 1 - a + (f.b + a - 1).floor_mod(2 * f.a / e)
  while b <= a {
    if (b - g.b) % (2 * g.a / e) == 0 and (m / e * b - (f.b * g.b + d) / (2 * e)) % (2 * a) == 0 {
      found.push(form_of(a, b, (b * b - d) / (4 * a)))
    }

    b += 2 * f.a / e
  }

  [only] = found else panic("the definition should give one form")
  only
}
