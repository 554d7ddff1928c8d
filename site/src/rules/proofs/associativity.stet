// Why (fg)h and f(gh) are equivalent. Nothing here runs.
//
// Each grouping maps three pairs to one. The two maps differ by a matrix, which at first has the
// denominator f.a × g.a. Since the forms are primitive that cancels, and the matrix then carries
// one composite to the other.
import ../classes { is_primitive }
import ../form { Form, carries }
import ../matrix { matrix_of }
import ./composites {
  Pair, Pairing, acted, action_passes_through, areas_multiply, composes, cross, values_multiply,
}
import ./primitive_forms { dot, values_span }
import ./substitution { small_value_has_small_point, value_at }
import ./uniqueness { reduced_form_is_unique }

// A composite, and the pairing that makes it one.
pub spec data Composite { form: Form, map: Pairing }

// `left` is (fg)h, and `right` is f(gh).
pub spec data Groupings {
  f: Form,
  g: Form,
  h: Form,
  fg: Composite,
  gh: Composite,
  left: Composite,
  right: Composite,
}

pub spec fn Groupings.are_composites(self) -> Bool {
  composes(@fg.map, @f, @g, @fg.form)
    and composes(@left.map, @fg.form, @h, @left.form)
    and composes(@gh.map, @g, @h, @gh.form)
    and composes(@right.map, @f, @gh.form, @right.form)
}

pub proof fn groupings_agree(both: Groupings) {
  require both.are_composites() and is_primitive(both.g) and is_primitive(both.h)
  require both.left.form.is_reduced() and both.right.form.is_reduced()

  claim both.left.form == both.right.form

  d = both.f.a * both.g.a
  (of_x, of_y) = (both.across(x_axis()), both.across(y_axis()))
  row_is_whole(both, x_axis())
  row_is_whole(both, y_axis())
  (p, q, r, s) = (of_x.x / d, of_y.x / d, of_x.y / d, of_y.y / d)
  prove of_x.x == d * p and of_y.x == d * q and of_x.y == d * r and of_y.y == d * s
  matrix_carries(both, p, q, r, s)
  small_value_has_small_point(both.right.form, p, r)
  small_value_has_small_point(both.right.form, q, s)
  reduced_form_is_unique(matrix_of(p, q, r, s), both.right.form, both.left.form)
}

spec fn x_axis() -> Pair { Pair { x: 1, y: 0 } }

spec fn y_axis() -> Pair { Pair { x: 0, y: 1 } }

spec fn scaled(k: Int, v: Pair) -> Pair { Pair { x: k * v.x, y: k * v.y } }

spec fn Groupings.by_left(self, u: Pair, v: Pair, w: Pair) -> Pair {
  @left.map.at(@fg.map.at(u, v), w)
}

spec fn Groupings.by_right(self, u: Pair, v: Pair, w: Pair) -> Pair {
  @right.map.at(u, @gh.map.at(v, w))
}

// With u and v held at (1, 0), this undoes the left map, but for a factor of f.a × g.a.
spec fn Groupings.undone(self, s: Pair) -> Pair {
  Pair {
    x: cross(s, @by_left(x_axis(), x_axis(), y_axis())),
    y: cross(@by_left(x_axis(), x_axis(), x_axis()), s),
  }
}

// This is the matrix, times its denominator.
spec fn Groupings.across(self, s: Pair) -> Pair { @by_right(x_axis(), x_axis(), @undone(s)) }

proof fn undoing_works(both: Groupings, s: Pair) {
  require both.are_composites()

  spec d = both.f.a * both.g.a
  claim both.undone(both.by_left(x_axis(), x_axis(), s)) == scaled(d, s)
  claim both.by_left(x_axis(), x_axis(), both.undone(s)) == scaled(d, s)

  corner = both.fg.map.at(x_axis(), x_axis())
  values_multiply(both.fg.map, both.f, both.g, both.fg.form, x_axis(), x_axis())
  areas_multiply(both.left.map, both.fg.form, both.h, corner, x_axis(), y_axis())
  prove cross(both.left.map.at(corner, x_axis()), both.left.map.at(corner, y_axis())) == d
}

// Some k + l√D takes (1, 0) to a multiple of any pair. That moves u and v into the third place, in
// the same way for both groupings.
proof fn matrix_joins_groupings(both: Groupings, u: Pair, v: Pair, w: Pair) {
  require both.are_composites()

  spec d = both.f.a * both.g.a
  claim both.across(both.by_left(u, v, w)) == scaled(d, both.by_right(u, v, w))

  (f, g, h) = (both.f, both.g, both.h)
  (j, k) = (2 * f.a * u.x + f.b * u.y, 2 * g.a * v.x + g.b * v.y)
  (long_u, long_v) = (acted(f, j, u.y, x_axis()), acted(g, k, v.y, x_axis()))
  moved = acted(h, k, v.y, acted(h, j, u.y, w))
  prove long_u == scaled(2 * f.a, u) and long_v == scaled(2 * g.a, v)
  action_moves_on(both, j, u.y, x_axis(), long_v, w)
  action_moves_on(both, k, v.y, x_axis(), x_axis(), acted(h, j, u.y, w))
  scales_come_out(both, 2 * f.a, 2 * g.a, u, v, w)

  // So the left grouping is given by its values with u and v held at (1, 0).
  prove both.by_left(x_axis(), x_axis(), moved) == scaled(4 * d, both.by_left(u, v, w))

  // So is the right one, at the same place, which is why one matrix joins them everywhere.
  prove both.by_right(x_axis(), x_axis(), moved) == scaled(4 * d, both.by_right(u, v, w))

  undoing_works(both, moved)
  across_is_linear(both, 4 * d, both.by_left(u, v, w))
  last_scale_comes_out(both, d, moved)
  scale_cancels(4 * d, d, both.across(both.by_left(u, v, w)), both.by_right(u, v, w))
}

proof fn action_moves_on(both: Groupings, k: Int, l: Int, u: Pair, v: Pair, w: Pair) {
  require both.are_composites()

  spec moved = acted(both.h, k, l, w)
  claim both.by_left(acted(both.f, k, l, u), v, w) == both.by_left(u, v, moved)
  claim both.by_left(u, acted(both.g, k, l, v), w) == both.by_left(u, v, moved)
  claim both.by_right(acted(both.f, k, l, u), v, w) == both.by_right(u, v, moved)
  claim both.by_right(u, acted(both.g, k, l, v), w) == both.by_right(u, v, moved)

  Groupings { f, g, h, fg, gh, left, right } = both
  action_passes_through(fg.map, f, g, fg.form, k, l, u, v)
  action_passes_through(left.map, fg.form, h, left.form, k, l, fg.map.at(u, v), w)
  action_passes_through(gh.map, g, h, gh.form, k, l, v, w)
  action_passes_through(right.map, f, gh.form, right.form, k, l, u, gh.map.at(v, w))
}

proof fn scales_come_out(both: Groupings, j: Int, k: Int, u: Pair, v: Pair, w: Pair) {
  claim both.by_left(scaled(j, u), scaled(k, v), w) == scaled(j * k, both.by_left(u, v, w))
  claim both.by_right(scaled(j, u), scaled(k, v), w) == scaled(j * k, both.by_right(u, v, w))
}

proof fn last_scale_comes_out(both: Groupings, k: Int, w: Pair) {
  claim both.by_right(x_axis(), x_axis(), scaled(k, w))
    == scaled(k, both.by_right(x_axis(), x_axis(), w))
}

proof fn across_is_linear(both: Groupings, k: Int, s: Pair) {
  spec (of_x, of_y) = (both.across(x_axis()), both.across(y_axis()))
  claim both.across(scaled(k, s)) == scaled(k, both.across(s))
  claim both.across(s) == Pair { x: of_x.x * s.x + of_y.x * s.y, y: of_x.y * s.x + of_y.y * s.y }
}

proof fn scale_cancels(k: Int, d: Int, v: Pair, w: Pair) {
  require k >= 1 and scaled(k, v) == scaled(d, scaled(k, w))

  claim v == scaled(d, w)
}

spec fn Groupings.row(self, axis: Pair) -> Pair {
  Pair { x: dot(axis, @across(x_axis())), y: dot(axis, @across(y_axis())) }
}

// The denominator divides the matrix at every value of the left map, and those span all pairs.
proof fn row_is_whole(both: Groupings, axis: Pair) {
  require both.are_composites() and is_primitive(both.g) and is_primitive(both.h)

  spec d = both.f.a * both.g.a
  claim both.row(axis).x % d == 0 and both.row(axis).y % d == 0

  whole_at_third(both, axis, x_axis())
  whole_at_third(both, axis, y_axis())
  values_span(both.left.map, both.fg.form, both.h, both.row(axis), d)
}

proof fn whole_at_third(both: Groupings, axis: Pair, w: Pair) {
  require both.are_composites() and is_primitive(both.g)

  spec d = both.f.a * both.g.a
  spec inner = pulled_back(both.row(axis), both.left.map, w)
  claim inner.x % d == 0 and inner.y % d == 0

  whole_at(both, axis, x_axis(), x_axis(), w)
  whole_at(both, axis, x_axis(), y_axis(), w)
  whole_at(both, axis, y_axis(), x_axis(), w)
  whole_at(both, axis, y_axis(), y_axis(), w)
  values_span(both.fg.map, both.f, both.g, inner, d)
}

spec fn pulled_back(row: Pair, map: Pairing, w: Pair) -> Pair {
  Pair { x: dot(row, map.at(x_axis(), w)), y: dot(row, map.at(y_axis(), w)) }
}

proof fn whole_at(both: Groupings, axis: Pair, u: Pair, v: Pair, w: Pair) {
  require both.are_composites()

  spec d = both.f.a * both.g.a
  spec inner = pulled_back(both.row(axis), both.left.map, w)
  claim dot(inner, both.fg.map.at(u, v)) % d == 0

  matrix_joins_groupings(both, u, v, w)
  across_is_linear(both, 1, both.by_left(u, v, w))
  prove dot(inner, both.fg.map.at(u, v)) == dot(both.row(axis), both.by_left(u, v, w))
}

proof fn matrix_carries(both: Groupings, p: Int, q: Int, r: Int, s: Int) {
  spec d = both.f.a * both.g.a

  require both.are_composites()
  require both.across(x_axis()) == scaled(d, Pair { x: p, y: r })
  require both.across(y_axis()) == scaled(d, Pair { x: q, y: s })

  spec (left, right) = (both.left.form, both.right.form)
  claim p * s - q * r == 1
  claim value_at(right, p, r) == left.a and value_at(right, q, s) == left.c
  claim value_at(right, p + q, r + s) == left.a + left.b + left.c

  area_is_kept(both)
  scaled_area_is_one(d, Pair { x: p, y: r }, Pair { x: q, y: s })
  value_is_kept(both, x_axis(), Pair { x: p, y: r })
  value_is_kept(both, y_axis(), Pair { x: q, y: s })
  across_is_linear(both, 1, Pair { x: 1, y: 1 })
  value_is_kept(both, Pair { x: 1, y: 1 }, Pair { x: p + q, y: r + s })
}

proof fn scaled_area_is_one(d: Int, v: Pair, w: Pair) {
  require d >= 1 and cross(scaled(d, v), scaled(d, w)) == d * d

  claim cross(v, w) == 1

  prove d * (d * (cross(v, w) - 1)) == 0
}

proof fn area_is_kept(both: Groupings) {
  require both.are_composites()

  spec d = both.f.a * both.g.a
  claim cross(both.across(x_axis()), both.across(y_axis())) == d * d

  Groupings { f, g, h, fg, gh, left, right } = both
  (one, other) = (both.undone(x_axis()), both.undone(y_axis()))
  values_multiply(fg.map, f, g, fg.form, x_axis(), x_axis())
  areas_multiply(left.map, fg.form, h, fg.map.at(x_axis(), x_axis()), x_axis(), y_axis())
  prove cross(one, other) == d
  areas_multiply(gh.map, g, h, x_axis(), one, other)
  areas_multiply(
    right.map,
    f,
    gh.form,
    x_axis(),
    gh.map.at(x_axis(), one),
    gh.map.at(x_axis(), other),
  )
}

proof fn value_is_kept(both: Groupings, from: Pair, to: Pair) {
  spec d = both.f.a * both.g.a

  require both.are_composites() and both.across(from) == scaled(d, to)

  claim value_at(both.right.form, to.x, to.y) == value_at(both.left.form, from.x, from.y)

  undoing_works(both, from)
  groupings_have_one_value(both, x_axis(), x_axis(), both.undone(from))
  scaled_values_agree(both.left.form, both.right.form, d, from, to)
}

proof fn groupings_have_one_value(both: Groupings, u: Pair, v: Pair, w: Pair) {
  require both.are_composites()

  spec (one, other) = (both.by_left(u, v, w), both.by_right(u, v, w))
  claim value_at(both.left.form, one.x, one.y) == value_at(both.right.form, other.x, other.y)

  Groupings { f, g, h, fg, gh, left, right } = both
  values_multiply(fg.map, f, g, fg.form, u, v)
  values_multiply(left.map, fg.form, h, left.form, fg.map.at(u, v), w)
  values_multiply(gh.map, g, h, gh.form, v, w)
  values_multiply(right.map, f, gh.form, right.form, u, gh.map.at(v, w))
}

proof fn scaled_values_agree(f: Form, g: Form, d: Int, v: Pair, w: Pair) {
  require d >= 1 and value_at(f, d * v.x, d * v.y) == value_at(g, d * w.x, d * w.y)

  claim value_at(f, v.x, v.y) == value_at(g, w.x, w.y)

  prove d * d * value_at(f, v.x, v.y) == d * d * value_at(g, w.x, w.y)
}
