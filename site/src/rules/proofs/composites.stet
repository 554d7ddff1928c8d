// What it means for one form to be a composite of two others, however it was found. Nothing here
// runs.
import ../form { Form, carries }
import ../matrix { Matrix }
import ./substitution { value_at }

pub spec data Pair { x: Int, y: Int }

// A bilinear map from (x, y) and (z, w) to (X, Y), given by what multiplies each of the four terms.
pub spec data Pairing { xz: Pair, xw: Pair, yz: Pair, yw: Pair }

pub spec fn Pairing.at(self, v: Pair, w: Pair) -> Pair {
  Pair {
    x: @xz.x * v.x * w.x + @xw.x * v.x * w.y + @yz.x * v.y * w.x + @yw.x * v.y * w.y,
    y: @xz.y * v.x * w.x + @xw.y * v.x * w.y + @yz.y * v.y * w.x + @yw.y * v.y * w.y,
  }
}

pub spec fn cross(v: Pair, w: Pair) -> Int { v.x * w.y - v.y * w.x }

// These are Gauss's equations, which give all three forms in terms of the pairing.
pub spec fn composes(map: Pairing, f: Form, g: Form, composite: Form) -> Bool {
  gives_factors(map, f, g)
    and composite.a == map.xw.y * map.yz.y - map.xz.y * map.yw.y
    and composite.b
      == map.xz.x * map.yw.y + map.yw.x * map.xz.y - map.xw.x * map.yz.y - map.yz.x * map.xw.y
    and composite.c == map.xw.x * map.yz.x - map.xz.x * map.yw.x
}

pub spec fn gives_factors(map: Pairing, f: Form, g: Form) -> Bool {
  (m, n) = (cross(map.xz, map.yw), cross(map.yz, map.xw))
  f.a == cross(map.xz, map.xw)
    and f.b == m + n
    and f.c == cross(map.yz, map.yw)
    and g.a == cross(map.xz, map.yz)
    and g.b == m - n
    and g.c == cross(map.xw, map.yw)
}

// A form lets k + l√D act on pairs. This is how its pairs are like the members of an ideal.
pub spec fn acted(form: Form, k: Int, l: Int, v: Pair) -> Pair {
  Pair {
    x: k * v.x - l * (form.b * v.x + 2 * form.c * v.y),
    y: k * v.y + l * (2 * form.a * v.x + form.b * v.y),
  }
}

// It makes no difference whether k + l√D acts on either factor, or on their product.
pub proof fn action_passes_through(
  map: Pairing,
  f: Form,
  g: Form,
  composite: Form,
  k: Int,
  l: Int,
  v: Pair,
  w: Pair,
) {
  require composes(map, f, g, composite)

  claim map.at(acted(f, k, l, v), w) == acted(composite, k, l, map.at(v, w))
  claim map.at(v, acted(g, k, l, w)) == acted(composite, k, l, map.at(v, w))
}

pub proof fn areas_multiply(map: Pairing, f: Form, g: Form, v: Pair, w: Pair, other: Pair) {
  require gives_factors(map, f, g)

  claim cross(map.at(v, w), map.at(v, other)) == value_at(f, v.x, v.y) * cross(w, other)
}

pub proof fn values_multiply(map: Pairing, f: Form, g: Form, composite: Form, v: Pair, w: Pair) {
  require composes(map, f, g, composite)

  claim value_at(f, v.x, v.y) * value_at(g, w.x, w.y)
    == value_at(composite, map.at(v, w).x, map.at(v, w).y)

  action_passes_through(map, f, g, composite, 0, 1, v, w)
  areas_multiply(map, f, g, v, w, acted(g, 0, 1, w))

  // Twice a form's value at a pair is the area between that pair and √D times it.
  value_is_an_area(g, w)
  value_is_an_area(composite, map.at(v, w))
}

proof fn value_is_an_area(form: Form, v: Pair) {
  claim cross(v, acted(form, 0, 1, v)) == 2 * value_at(form, v.x, v.y)
}

// The rest are ways to make a pairing, each with the lemma that says what it composes.

pub spec fn swapped(map: Pairing) -> Pairing { Pairing { ..map, xw: map.yz, yz: map.xw } }

pub proof fn swapping_composes(map: Pairing, f: Form, g: Form, composite: Form) {
  require composes(map, f, g, composite)

  claim composes(swapped(map), g, f, composite)
}

pub spec fn moved_composite(map: Pairing, matrix: Matrix) -> Pairing {
  Pairing {
    xz: undone(matrix, map.xz),
    xw: undone(matrix, map.xw),
    yz: undone(matrix, map.yz),
    yw: undone(matrix, map.yw),
  }
}

spec fn undone(matrix: Matrix, v: Pair) -> Pair {
  Pair { x: matrix.s * v.x - matrix.q * v.y, y: matrix.p * v.y - matrix.r * v.x }
}

pub proof fn composite_moves(map: Pairing, f: Form, g: Form, from: Form, matrix: Matrix, to: Form) {
  require composes(map, f, g, from) and carries(matrix, from, to)

  claim composes(moved_composite(map, matrix), f, g, to)
}

pub spec fn moved_factor(map: Pairing, matrix: Matrix) -> Pairing {
  (x, y) = (Pair { x: 1, y: 0 }, Pair { x: 0, y: 1 })
  (z, w) = (Pair { x: matrix.p, y: matrix.r }, Pair { x: matrix.q, y: matrix.s })
  Pairing { xz: map.at(x, z), xw: map.at(x, w), yz: map.at(y, z), yw: map.at(y, w) }
}

pub proof fn second_factor_moves(
  map: Pairing,
  f: Form,
  from: Form,
  composite: Form,
  matrix: Matrix,
  to: Form,
) {
  require composes(map, f, from, composite) and carries(matrix, from, to)

  claim composes(moved_factor(map, matrix), f, to, composite)
}

// This composes f with the principal form, to make f.
pub spec fn unit(f: Form, principal: Form) -> Pairing {
  m = (f.b + principal.b) / 2
  Pairing {
    xz: Pair { x: 1, y: 0 },
    xw: Pair { x: m - f.b, y: f.a },
    yz: Pair { x: 0, y: 1 },
    yw: Pair { x: -f.c, y: m },
  }
}

pub proof fn unit_composes(f: Form, principal: Form) {
  require principal.a == 1 and principal.discriminant() == f.discriminant()

  claim composes(unit(f, principal), f, principal, f)

  middles_have_even_sum(f, principal)
}

// This composes f with its mirror image, to make the principal form.
pub spec fn norm(f: Form, principal: Form) -> Pairing {
  m = (f.b + principal.b) / 2
  Pairing {
    xz: Pair { x: f.a, y: 0 },
    xw: Pair { x: -m, y: 1 },
    yz: Pair { x: f.b - m, y: 1 },
    yw: Pair { x: -f.c, y: 0 },
  }
}

pub proof fn mirror_composes(f: Form, mirror: Form, principal: Form) {
  require principal.a == 1 and principal.discriminant() == f.discriminant()
  require mirror == Form { ..f, b: -f.b }

  claim composes(norm(f, principal), f, mirror, principal)

  middles_have_even_sum(f, principal)
}

proof fn middles_have_even_sum(f: Form, g: Form) {
  require f.discriminant() == g.discriminant()

  claim (f.b + g.b) % 2 == 0
}
