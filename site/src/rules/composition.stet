// Gauss's composition of two forms, by Dirichlet's rule.
import ./bezout { bezout }
import ./classes { common_factor, is_primitive, max_listed }
import ./form { Form }
import ./lemmas { value_at }
import ./reduction { reduce }

pub type Obstacle = other_discriminant | factor_of_first(Int) | factor_of_second(Int) | past_limit

// Returns the first reason why these forms can't be composed, if there is one.
pub fn obstacle(first: Form, second: Form) -> Obstacle? {
  spec is_shared = first.discriminant() == second.discriminant()
  claim (result is none) == are_composable(first, second)
  claim (result == :other_discriminant) == not is_shared
  claim (result == :factor_of_first(common_factor(first)))
    == (is_shared and not is_primitive(first))
  claim (result == :factor_of_second(common_factor(second)))
    == (is_shared and is_primitive(first) and not is_primitive(second))
  claim (result == :past_limit)
    == (is_shared
      and is_primitive(first)
      and is_primitive(second)
      and first.discriminant() < -10_000_000)
  claim never panics

  if first.discriminant() != second.discriminant() { return :other_discriminant }
  if common_factor(first) > 1 { return :factor_of_first(common_factor(first)) }
  if common_factor(second) > 1 { return :factor_of_second(common_factor(second)) }
  if first.discriminant() < -max_listed { return :past_limit }
  none
}

pub spec fn are_composable(first: Form, second: Form) -> Bool {
  are_in_range(first, second) and is_primitive(first) and is_primitive(second)
}

// The arithmetic needs only this. It's the group that needs primitive forms.
pub fn are_in_range(first: Form, second: Form) -> Bool {
  first.discriminant() == second.discriminant() and first.discriminant() >= -max_listed
}

// The coefficients of a sum of xz, xw, yz and yw.
pub data Bilinear { xz: Int, xw: Int, yz: Int, yw: Int }

pub spec fn Bilinear.at(self, x: Int, y: Int, z: Int, w: Int) -> Int {
  @xz * x * z + @xw * x * w + @yz * y * z + @yw * y * w
}

// Two reduced forms and their composite, with first(x, y) · second(z, w) = composite(X, Y).
pub data Composition {
  first: Form,
  second: Form,
  m: Int,
  e: Int,
  composite: Form,
  big_x: Bilinear,
  big_y: Bilinear,
}

pub fn compose(f: Form, g: Form) -> Composition {
  require are_in_range(f, g)
  claim result.first == reduce(f).end().form and result.second == reduce(g).end().form
  claim result.composite.discriminant() == f.discriminant()
  claim follows_dirichlet(result)
  claim every x: Int {
    every y: Int {
      every z: Int {
        every w: Int {
          value_at(result.first, x, y) * value_at(result.second, z, w)
            == value_at(result.composite, result.big_x.at(x, y, z, w), result.big_y.at(x, y, z, w))
        }
      }
    }
  }

  claim terminates
  claim never panics

  (first, second) = (reduce(f).end().form, reduce(g).end().form)
  m = (first.b + second.b) / 2
  e = first.a.gcd(second.a).gcd(m)
  big_y = Bilinear { xz: 0, xw: first.a / e, yz: second.a / e, yw: m / e }

  // These weigh a, a′ and m to make e, and so give one X that fits.
  (of_first, of_second) = bezout(first.a, second.a)
  (of_both, of_size) = bezout(first.a.gcd(second.a), m.abs())
  (u, v, w) = (of_both * of_first, of_both * of_second, of_size * m.sign())
  n = first.b - m
  (xw, yz, yw) = (w * second.c - v * n, w * first.c + u * n, -u * second.c - v * first.c)

  // Taking kY from X adds 2Ak to B, and just one k brings B into the range −A < B ≤ A.
  (a, b) = (big_y.xw * big_y.yz, second.b - 2 * big_y.yz * xw)
  k = (a - b).floor_div(2 * a)
  big_x = Bilinear { xz: e, xw: xw - k * big_y.xw, yz: yz - k * big_y.yz, yw: yw - k * big_y.yw }
  composite = Form { a, b: b + 2 * a * k, c: big_x.xw * big_x.yz - e * big_x.yw }
  Composition { first, second, m, e, composite, big_x, big_y }
}

// This is the definition that the page gives. Every division in it is exact.
pub spec fn follows_dirichlet(made: Composition) -> Bool {
  Composition { first, second, m, e, composite, big_x, big_y } = made
  (big_a, big_b) = (composite.a, composite.b)
  2 * m == first.b + second.b
    and e == first.a.gcd(second.a).gcd(m)
    and big_a * e * e == first.a * second.a
    and -big_a < big_b <= big_a
    and (big_b - first.b) % (2 * first.a / e) == 0
    and (big_b - second.b) % (2 * second.a / e) == 0
    and (m / e * big_b - (first.b * second.b + first.discriminant()) / (2 * e)) % (2 * big_a) == 0
    and big_x.xz == e
    and (big_y.xz, e * big_y.xw, e * big_y.yz, e * big_y.yw) == (0, first.a, second.a, m)
}

pub fn product(f: Form, g: Form) -> Form {
  require are_in_range(f, g)
  claim result == reduce(compose(f, g).composite).end().form
  claim result.is_reduced() and result.discriminant() == f.discriminant()
  claim terminates
  claim never panics

  reduce(compose(f, g).composite).end().form
}

pub fn inverse(f: Form) -> Form {
  claim result == reduce(Form { ..f, b: -f.b }).end().form
  claim result.is_reduced() and result.discriminant() == f.discriminant()
  claim never panics

  reduce(Form { ..f, b: -f.b }).end().form
}

// Returns the reduced forms of f, f², f³ and so on, as far as the first that's principal.
pub fn powers(f: Form) -> List<Form> {
  require obstacle(f, f) is none
  claim result.size > 0 and result[0] == reduce(f).end().form
  claim every at in 1..result.size { result[at] == product(result[at - 1], f) }
  claim every at, power in result { is_principal(power) == (at == result.size - 1) }

  base = reduce(f).end().form
  var power = base
  var found: List<Form> = [base]
  while not is_principal(power) {
    power = product(power, base)
    found.push(power)
  }

  found
}

pub fn order(f: Form) -> Int {
  require obstacle(f, f) is none
  claim result == powers(f).size

  powers(f).size
}

// A discriminant has just one reduced form with a = 1.
pub fn is_principal(reduced: Form) -> Bool { reduced.a == 1 }
