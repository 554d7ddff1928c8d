// Gauss's composition of two forms, by Dirichlet's rule.
import ./bezout { bezout_of_three }
import ./classes { common_factor, is_primitive, max_listed }
import ./form { Form }
import ./proofs/composites { Pair, Pairing, composes, gives_factors, values_multiply }
import ./proofs/substitution { value_at }
import ./reduction { Reduction, reduce }

part proofs/composition_steps

pub type Obstacle = other_discriminant | factor_of_f(Int) | factor_of_g(Int) | past_limit

// Returns the first reason why these forms can't be composed, if there is one.
pub fn obstacle(f: Form, g: Form) -> Obstacle? {
  spec is_shared = f.discriminant() == g.discriminant()
  claim (result is none) == are_composable(f, g)
  claim (result == :other_discriminant) == not is_shared
  claim (result == :factor_of_f(common_factor(f))) == (is_shared and not is_primitive(f))
  claim (result == :factor_of_g(common_factor(g)))
    == (is_shared and is_primitive(f) and not is_primitive(g))
  claim (result == :past_limit)
    == (is_shared and is_primitive(f) and is_primitive(g) and f.discriminant() < -10_000_000)
  claim never panics

  if f.discriminant() != g.discriminant() { return :other_discriminant }
  if common_factor(f) > 1 { return :factor_of_f(common_factor(f)) }
  if common_factor(g) > 1 { return :factor_of_g(common_factor(g)) }
  if f.discriminant() < -max_listed { return :past_limit }
  none
}

pub spec fn are_composable(f: Form, g: Form) -> Bool {
  share_listable_discriminant(f, g) and is_primitive(f) and is_primitive(g)
}

// The arithmetic needs only this. It's the group that needs primitive forms.
pub fn share_listable_discriminant(f: Form, g: Form) -> Bool {
  f.discriminant() == g.discriminant() and f.discriminant() >= -max_listed
}

// The coefficients of a sum of xz, xw, yz and yw.
pub data Bilinear { xz: Int, xw: Int, yz: Int, yw: Int }

// Two reduced forms and their composite, with f(x, y) · g(z, w) = composite(X, Y).
// The composite's reduction ends at their product.
pub data Composition {
  f: Form,
  g: Form,
  m: Int,
  e: Int,
  composite: Form,
  big_x: Bilinear,
  big_y: Bilinear,
  reduction: Reduction,
}

pub fn compose(f: Form, g: Form) -> Composition {
  require share_listable_discriminant(f, g)
  claim result.f == reduce(f).end().form and result.g == reduce(g).end().form
  claim result.composite.discriminant() == f.discriminant()
  claim result.reduction.start == result.composite
  claim follows_dirichlet(result)
  claim composes(pairing_of(result.big_x, result.big_y), result.f, result.g, result.composite)
  claim terminates
  claim never panics

  compose_reduced(reduce(f).end().form, reduce(g).end().form)
}

fn compose_reduced(f: Form, g: Form) -> Composition {
  proved require share_listable_discriminant(f, g) and f.is_reduced() and g.is_reduced()
  claim result.f == f and result.g == g
  claim result.reduction.start == result.composite
  claim result.composite.discriminant() == f.discriminant()
  claim follows_dirichlet(result)
  claim composes(pairing_of(result.big_x, result.big_y), f, g, result.composite)
  claim terminates
  claim never panics

  prove has_small_coefficients(f) and has_small_coefficients(g)
  prove (f.b + g.b) % 2 == 0
  m = (f.b + g.b) / 2
  e = f.a.gcd(g.a).gcd(m)
  big_y = Bilinear { xz: 0, xw: f.a / e, yz: g.a / e, yw: m / e }
  prove e * big_y.xw == f.a and e * big_y.yz == g.a and e * big_y.yw == m
  big_x = fitting_x(f, g, m, e, big_y)

  (a, b) = (big_y.xw * big_y.yz, g.b - 2 * big_y.yz * big_x.xw)
  spec c = big_x.xw * big_x.yz - e * big_x.yw
  prove b * b - 4 * a * c == f.discriminant()
  prove 1 <= a <= 4_000_000
  proof third_is_small(a, b, c)
  prove (b * b - f.discriminant()) / (4 * a) == c
  composite = Form { a, b, c: (b * b - f.discriminant()) / (4 * a) }
  proof congruences_hold(f, g, composite, big_x, big_y)
  Composition { f, g, m, e, composite, big_x, big_y, reduction: reduce(composite) }
}

// Returns the X that goes with Y, and puts B in the range −A < B ≤ A.
fn fitting_x(f: Form, g: Form, m: Int, e: Int, big_y: Bilinear) -> Bilinear {
  proved require f.discriminant() == g.discriminant()
    and has_small_coefficients(f)
    and has_small_coefficients(g)
  proved require 2 * m == f.b + g.b and e == f.a.gcd(g.a).gcd(m)
  proved require (big_y.xz, e * big_y.xw, e * big_y.yz, e * big_y.yw) == (0, f.a, g.a, m)
  claim result.xz == e and gives_factors(pairing_of(result, big_y), f, g)
  claim -big_y.xw * big_y.yz < g.b - 2 * big_y.yz * result.xw <= big_y.xw * big_y.yz
  claim terminates
  claim never panics

  (p, q, r, n) = (big_y.xw, big_y.yz, big_y.yw, f.b - m)
  prove 1 <= p <= 2000 and 1 <= q <= 2000 and -2000 <= r <= 2000 and -2000 <= n <= 2000

  // The two forms have one discriminant, which says this.
  prove e * (r * n) == e * (p * f.c - q * g.c)
  prove r * n == p * f.c - q * g.c

  // Weights that make e out of a, a′ and m give one X that fits.
  (u, v, w) = bezout_of_three(f.a, g.a, m)
  prove e * (u * p + v * q + w * r) == e
  prove u * p + v * q + w * r == 1
  prove -5_000_000 <= u <= 5_000_000 and -5_000_000 <= v <= 5_000_000
  (xw, yz, yw) = (w * g.c - v * n, w * f.c + u * n, -u * g.c - v * f.c)

  // These three equations are all that the identity asks of X.
  prove p * yz - q * xw == n and r * xw - p * yw == g.c and r * yz - q * yw == f.c

  // Taking kY from X adds 2Ak to B, and just one k brings B into range.
  prove -20_000_000_000 <= xw <= 20_000_000_000
  k = (p * q - g.b + 2 * q * xw).floor_div(2 * p * q)
  prove -100_000_000_000_000 <= k <= 100_000_000_000_000
  Bilinear { xz: e, xw: xw - k * p, yz: yz - k * q, yw: yw - k * r }
}

pub spec fn pairing_of(big_x: Bilinear, big_y: Bilinear) -> Pairing {
  Pairing {
    xz: Pair { x: big_x.xz, y: big_y.xz },
    xw: Pair { x: big_x.xw, y: big_y.xw },
    yz: Pair { x: big_x.yz, y: big_y.yz },
    yw: Pair { x: big_x.yw, y: big_y.yw },
  }
}

// This is the definition that the page gives. Every division in it is exact.
pub spec fn follows_dirichlet(made: Composition) -> Bool {
  Composition { f, g, m, e, composite, big_x, big_y, .. } = made
  2 * m == f.b + g.b
    and e == f.a.gcd(g.a).gcd(m)
    and composite.a * e * e == f.a * g.a
    and -composite.a < composite.b <= composite.a
    and meets_congruences(f, g, composite, m, e)
    and big_x.xz == e
    and (big_y.xz, e * big_y.xw, e * big_y.yz, e * big_y.yw) == (0, f.a, g.a, m)
}

spec fn meets_congruences(f: Form, g: Form, composite: Form, m: Int, e: Int) -> Bool {
  require e >= 1 and e <= f.a and e <= g.a

  target = (f.b * g.b + f.discriminant()) / (2 * e)
  (composite.b - f.b) % (2 * f.a / e) == 0
    and (composite.b - g.b) % (2 * g.a / e) == 0
    and (m / e * composite.b - target) % (2 * composite.a) == 0
}

pub fn product(f: Form, g: Form) -> Form {
  require share_listable_discriminant(f, g)
  claim result == compose(f, g).reduction.end().form
  claim result.is_reduced() and result.discriminant() == f.discriminant()
  claim terminates
  claim never panics

  compose(f, g).reduction.end().form
}

pub fn inverse(f: Form) -> Form {
  claim result == reduce(Form { ..f, b: -f.b }).end().form
  claim result.is_reduced() and result.discriminant() == f.discriminant()
  claim never panics

  reduce(Form { ..f, b: -f.b }).end().form
}

// Returns the reduced forms of f, f², f³ and so on, as far as the first that's principal.
pub fn powers(f: Form) -> List<Form> {
  require obstacle(f, f) is none
  claim result.size > 0 and result[0] == reduce(f).end().form
  claim every at in 1..result.size { result[at] == product(result[at - 1], result[0]) }
  claim every at, power in result { is_principal(power) == (at == result.size - 1) }

  base = reduce(f).end().form
  var power = base
  var found: List<Form> = [base]
  while not is_principal(power) {
    invariant found.size > 0 and found[0] == base and found[found.size - 1] == power
    invariant every at in 1..found.size { found[at] == product(found[at - 1], found[0]) }

    power = product(power, base)
    found.push(power)
  }

  found
}

pub fn order(f: Form) -> Int {
  require obstacle(f, f) is none
  claim result == powers(f).size

  powers(f).size
}

// A discriminant has just one reduced form with a = 1.
pub fn is_principal(reduced: Form) -> Bool { reduced.a == 1 }
