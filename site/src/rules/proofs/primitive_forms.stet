// What composition gets from a primitive form. Nothing here runs.
import ../bezout { bezout_of_three }
import ../classes { common_factor, divides, is_primitive }
import ../form { Form }
import ./composites { Pair, Pairing, composes, cross, gives_factors, values_multiply }
import ./substitution { value_at }

proof fn primitive_form_cancels(form: Form, n: Int, d: Int) {
  require is_primitive(form) and d >= 1
  require n * form.a % d == 0 and n * form.b % d == 0 and n * form.c % d == 0

  claim n % d == 0

  (u, v, w) = bezout_of_three(form.a, form.c, form.b)
  prove divides(form.a.gcd(form.c).gcd(form.b), form)
  prove u * form.a + v * form.c + w * form.b == 1
  (i, j, k) = (n * form.a / d, n * form.c / d, n * form.b / d)
  prove n * form.a == i * d and n * form.c == j * d and n * form.b == k * d
  prove n == (u * i + v * j + w * k) * d
}

pub spec fn dot(v: Pair, w: Pair) -> Int { v.x * w.x + v.y * w.y }

// The pairing's values span all pairs, so a row that's 0 modulo d at those is 0 modulo d itself.
pub proof fn values_span(map: Pairing, f: Form, g: Form, row: Pair, d: Int) {
  require gives_factors(map, f, g) and is_primitive(g) and d >= 1
  require dot(row, map.xz) % d == 0 and dot(row, map.xw) % d == 0
  require dot(row, map.yz) % d == 0 and dot(row, map.yw) % d == 0

  claim row.x % d == 0 and row.y % d == 0

  // Each coefficient of g is made of areas between those values, so d divides the row times it.
  primitive_form_cancels(g, row.x, d)
  primitive_form_cancels(g, row.y, d)
}

pub proof fn composite_is_primitive(map: Pairing, f: Form, g: Form, composite: Form) {
  require composes(map, f, g, composite) and is_primitive(f) and is_primitive(g)

  claim is_primitive(composite)

  // The composite's common factor divides every value of f times every value of g.
  d = common_factor(composite)
  factor_divides_value(map, f, g, composite, d, Pair { x: 1, y: 0 })
  factor_divides_value(map, f, g, composite, d, Pair { x: 0, y: 1 })
  factor_divides_value(map, f, g, composite, d, Pair { x: 1, y: 1 })

  // It divides f's values, and so it divides 1.
  values_cancel(f, 1, d)
}

proof fn factor_divides_value(map: Pairing, f: Form, g: Form, composite: Form, d: Int, v: Pair) {
  require composes(map, f, g, composite) and is_primitive(g) and divides(d, composite)

  claim value_at(f, v.x, v.y) % d == 0

  factor_divides_product(map, f, g, composite, d, v, Pair { x: 1, y: 0 })
  factor_divides_product(map, f, g, composite, d, v, Pair { x: 0, y: 1 })
  factor_divides_product(map, f, g, composite, d, v, Pair { x: 1, y: 1 })
  values_cancel(g, value_at(f, v.x, v.y), d)
}

proof fn factor_divides_product(
  map: Pairing,
  f: Form,
  g: Form,
  composite: Form,
  d: Int,
  v: Pair,
  w: Pair,
) {
  require composes(map, f, g, composite) and divides(d, composite)

  claim value_at(f, v.x, v.y) * value_at(g, w.x, w.y) % d == 0

  values_multiply(map, f, g, composite, v, w)
}

proof fn values_cancel(form: Form, n: Int, d: Int) {
  require is_primitive(form) and d >= 1 and n * value_at(form, 1, 1) % d == 0
  require n * value_at(form, 1, 0) % d == 0 and n * value_at(form, 0, 1) % d == 0

  claim n % d == 0

  primitive_form_cancels(form, n, d)
}
