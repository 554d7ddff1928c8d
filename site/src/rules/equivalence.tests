import ./form { Outer }
import ./samples { form_of, substitutes, thin_form }

test "each way of not being equivalent is told apart" {
  expect compare(form_of(2, 1, 3), form_of(2, -1, 3)) == :mirror_images
  expect compare(form_of(2, 1, 3), form_of(3, 1, 2)) == :mirror_images
  expect compare(form_of(1, 0, 5), form_of(2, 2, 3)) == :other_class
  expect compare(form_of(2, 1, 3), form_of(2, -1, 4)) == :other_discriminant
}

test "mirror images on the boundary are equivalent" {
  expect compare(form_of(2, -2, 3), form_of(2, 2, 3)) == :equivalent(Matrix.shift(1))
  expect compare(form_of(2, -1, 2), form_of(2, 1, 2)) == :equivalent(Matrix.flip())
  expect compare(form_of(1, -1, 1), form_of(1, 1, 1)) is :equivalent(_)
}

test "the matrix turns the first form into the second" (a: Outer, c: Outer) {
  (f, g) = (thin_form(a, c, false), thin_form(c, a, true))
  expect compare(f, g) is :equivalent(matrix) and substitutes(matrix, f, g)
}
