import ./form { Outer, max_coefficient }
import ./samples { substitutes, thin_form }

fn moves(a: Int, b: Int, c: Int) -> List<Move> {
  reduce(Form { a, b, c }).steps.filter_map(step => step.move)
}

test "a reduction that was worked by hand" {
  steps = reduce(Form { a: 24, b: -67, c: 47 }).steps
  expect moves(24, -67, 47) == [:shift(1), :flip, :shift(-2), :flip, :shift(1)]
  expect steps.map(step => (step.form.a, step.form.b, step.form.c))
    == [(24, -67, 47), (24, -19, 4), (4, 19, 24), (4, 3, 2), (2, -3, 4), (2, 1, 3)]
  expect steps[5].matrix.entries() == [-3, -4, -2, -3]
}

test "a form on the wrong side of the boundary takes one more move" {
  expect moves(2, -2, 3) == [:shift(1)]
  expect moves(2, -1, 2) == [:flip]
  expect moves(1, -1, 1) == [:shift(1)]
  expect moves(1, 1, 1).is_empty() and moves(1, 0, 1).is_empty()
}

fn expect_sound(start: Form) {
  steps = reduce(start).steps
  for at, step in steps {
    expect substitutes(step.matrix, start, step.form)
    expect step.form.is_reduced() == (at == steps.size - 1)
    if at >= 2 {
      expect (step.move is some(:flip)) != (steps[at - 1].move is some(:flip))
    }
  }
}

test "shifts and flips alternate until the first reduced form" (
  a: Outer,
  c: Outer,
  is_b_negative: Bool,
) {
  expect_sound(thin_form(a, c, is_b_negative))
}

test "the largest forms reduce" {
  sizes = [1, 2, 618_033_989, max_coefficient - 1, max_coefficient]
  expect_sound(thin_form(sizes[each(0..5)], sizes[each(0..5)], each(false, true)))
}
