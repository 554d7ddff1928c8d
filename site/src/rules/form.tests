expect Form { a: 24, b: -67, c: 47 }.discriminant() == -23

test "only a positive definite form within the limit is accepted" {
  expect Form.checked(2, -1, 3) == Form { a: 2, b: -1, c: 3 }
  expect Form.checked(max_coefficient, 2 * max_coefficient - 1, max_coefficient) is not none
  expect Form.checked(1, 2, 1) is none
  expect Form.checked(1, 3, 1) is none
  expect Form.checked(-1, 0, -1) is none
  expect Form.checked(max_coefficient + 1, 0, 1) is none
  expect Form.checked(1, Int.min_value(), 1) is none
}

test "a change of variables gives the form that was worked by hand, unless it's too large" {
  form = Form { a: 24, b: -67, c: 47 }
  expect form.transformed(Matrix.shift(1).times(Matrix.flip())) == Form { a: 4, b: 19, c: 24 }
  expect form.transformed(Matrix.shift(each(10_000, Int.max_value()))) is none
}

test "on the boundary only b ≥ 0 is reduced, and inside it both signs are" {
  expect Form { a: 2, b: 2, c: 3 }.is_reduced()
  expect not Form { a: 2, b: -2, c: 3 }.is_reduced()
  expect Form { a: 2, b: 1, c: 2 }.is_reduced()
  expect not Form { a: 2, b: -1, c: 2 }.is_reduced()
  expect Form { a: 2, b: 1, c: 3 }.is_reduced()
  expect Form { a: 2, b: -1, c: 3 }.is_reduced()
}
