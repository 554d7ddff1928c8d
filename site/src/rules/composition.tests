import ./matrix { Matrix }
import ./samples { composite_by_search, evaluate, form_of, primitive_forms }

fn terms(sum: Bilinear) -> List<Int> { [sum.xz, sum.xw, sum.yz, sum.yw] }

test "the composites that were worked by hand" {
  opening = compose(form_of(24, -67, 47), form_of(9, 25, 18))
  expect opening.composite == form_of(4, -3, 2)
  expect terms(opening.big_x) == [1, 1, 1, -1] and terms(opening.big_y) == [0, 2, 2, 1]

  inverses = compose(form_of(2, 1, 3), form_of(2, -1, 3))
  expect inverses.composite == form_of(1, 1, 6) and (inverses.m, inverses.e) == (0, 2)
  expect terms(inverses.big_x) == [2, -1, 0, -3] and terms(inverses.big_y) == [0, 1, 1, 0]

  large = compose(form_of(287_399_746, 191_122_611, 31_774_430), form_of(1776, 1771, 1810))
  expect large.composite == form_of(3_166_608, 911_083, 65_534)
  expect terms(large.big_x) == [1, -256, -255, -254] and terms(large.big_y) == [0, 1783, 1776, 1762]
}

test "the first obstacle is the one that's given" {
  expect obstacle(form_of(2, 2, 2), form_of(1, 0, 1)) == :other_discriminant
  expect obstacle(form_of(2, 0, 18), form_of(3, 0, 12)) == :factor_of_f(2)
  expect obstacle(form_of(1, 0, 9), form_of(3, 0, 3)) == :factor_of_g(3)
  expect obstacle(form_of(1, 0, 4_000_000), form_of(2000, 0, 2000)) == :factor_of_g(2000)
  expect obstacle(form_of(1, 1, 2_500_001), form_of(1, 1, 2_500_001)) == :past_limit
  expect obstacle(form_of(1, 0, 2_500_000), form_of(1, 0, 2_500_000)) is none
}

fn expect_as_defined(f: Form, g: Form) {
  made = compose(f, g)
  expect made.composite == composite_by_search(f, g)

  // Each side is a form in (x, y) and in (z, w), so these nine values fix it.
  for (x, y) in [(1, 0), (0, 1), (1, 1)] {
    for (z, w) in [(1, 0), (0, 1), (1, 1)] {
      [big_x, big_y] = [made.big_x, made.big_y].map(
        sum => sum.xz * x * z + sum.xw * x * w + sum.yz * y * z + sum.yw * y * w
      ) else panic("there are two sums")
      expect evaluate(f, x, y) * evaluate(g, z, w) == evaluate(made.composite, big_x, big_y)
    }
  }
}

test "every pair of a small discriminant has the composite that its definition gives" {
  for size in 3..=600 {
    forms = primitive_forms(-size)
    for f in forms {
      for g in forms { expect_as_defined(f, g) }
    }
  }
}

test "so do the highest and lowest forms of the largest discriminants" {
  all = primitive_forms(each(-10_000_000, -9_999_999, -9_983_951))
  forms = all[..8] + all[all.size - 8..]
  for f in forms {
    for g in forms { expect_as_defined(f, g) }
  }
}

test "the powers of a form come round to the principal one" {
  expect powers(form_of(3, 8, 10))
    == [form_of(3, 2, 5), form_of(2, 0, 7), form_of(3, -2, 5), form_of(1, 0, 14)]
  expect order(form_of(29, 24, 5)) == 1 and order(form_of(24, -67, 47)) == 3
  expect order(form_of(1776, 1771, 1810)) == 6372 and order(form_of(193, 169, 12_630)) == 1062
}

test "an inverse is reduced, on the boundary too" {
  expect inverse(form_of(24, -67, 47)) == form_of(2, -1, 3)
  expect inverse(form_of(5, 4, 5)) == form_of(5, 4, 5)
  expect inverse(form_of(2, 2, 3)) == form_of(2, 2, 3)
}

fn expect_group(forms: [Form]) {
  for f in forms {
    expect product(f, forms[0]) == f
    expect product(f, inverse(f)) == forms[0]
    for g in forms {
      both = product(f, g)
      expect both == product(g, f) and common_factor(both) == 1
      for h in forms { expect product(both, h) == product(f, product(g, h)) }
    }
  }
}

test "the primitive forms of a small discriminant are a commutative group" {
  for size in 3..=300 { expect_group(primitive_forms(-size)) }
}

test "the laws hold at the limit too" {
  all = primitive_forms(each(-10_000_000, -9_999_999, -9_983_951))
  expect_group(all[..4] + all[all.size - 4..])
}

test "another form of the class has the same product" (first: i8, second: i8) {
  matrix = Matrix.shift(first % 9).times(Matrix.flip()).times(Matrix.shift(second))
  (f, g) = (form_of(3, 1, 275), form_of(11, 1, 75))
  expect f.transformed(matrix) is some(other_f)
    and g.transformed(matrix.inverse()) is some(other_g)
    and product(other_f, other_g) == product(f, g)
}
