// The identity that `compose` gives, and the steps in the proof of its claims. Nothing here runs.
part of composition

// The identity that the page shows is true for integers of any size.
pub proof fn identity_holds(f: Form, g: Form, x: Int, y: Int, z: Int, w: Int) {
  require share_listable_discriminant(f, g)

  spec made = compose(f, g)
  claim value_at(made.f, x, y) * value_at(made.g, z, w)
    == value_at(made.composite, made.big_x.at(x, y, z, w), made.big_y.at(x, y, z, w))

  map = pairing_of(made.big_x, made.big_y)
  values_multiply(map, made.f, made.g, made.composite, Pair { x, y }, Pair { x: z, y: w })
}

pub spec fn Bilinear.at(self, x: Int, y: Int, z: Int, w: Int) -> Int {
  @xz * x * z + @xw * x * w + @yz * y * z + @yw * y * w
}

proof fn third_is_small(a: Int, b: Int, c: Int) {
  require 1 <= a <= 4_000_000 and -a < b <= a and -max_listed <= b * b - 4 * a * c < 0

  claim 1 <= c <= 4_000_000
}

// The other three coefficients of X are the quotients in the three congruences.
proof fn congruences_hold(f: Form, g: Form, composite: Form, big_x: Bilinear, big_y: Bilinear) {
  require composes(pairing_of(big_x, big_y), f, g, composite) and big_y.xz == 0
  require big_x.xz >= 1 and big_y.xw >= 1 and big_y.yz >= 1

  claim meets_congruences(f, g, composite, big_x.xz * big_y.yw, big_x.xz)

  (e, p, q, r) = (big_x.xz, big_y.xw, big_y.yz, big_y.yw)
  prove 2 * f.a / e == 2 * p and 2 * g.a / e == 2 * q and e * r / e == r
  prove composite.b - f.b == -big_x.yz * (2 * p) and composite.b - g.b == -big_x.xw * (2 * q)
  target = r * composite.b + big_x.yw * (2 * composite.a)
  prove f.b * g.b + f.discriminant() == target * (2 * e)
  prove (f.b * g.b + f.discriminant()) / (2 * e) == target
}

// A reduced form has 3a² ≤ |D|.
spec fn has_small_coefficients(form: Form) -> Bool {
  form.a <= 2000 and -2000 <= form.b <= 2000 and form.c <= 4_000_000
}
