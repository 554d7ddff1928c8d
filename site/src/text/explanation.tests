import ../rules/samples { form_of }

test "a shift says which way the root goes" {
  expect of_step(form_of(4, 19, 24), :shift(-2))
    == "b = 19 is outside −4 < b ≤ 4. Replacing x by x − 2y moves the root 2 to the right."
  expect of_step(form_of(24, -67, 47), :shift(1))
    == "b = −67 is outside −24 < b ≤ 24. Replacing x by x + y moves the root 1 to the left."
}

test "the boundary is mentioned just where it decides" {
  expect of_step(form_of(2, -2, 3), :shift(1)).contains("right wall")
  expect not of_step(form_of(3, -3, 1), :shift(1)).contains("right wall")
  expect of_step(form_of(2, -1, 2), :flip).contains("right half of the arc")
  expect of_step(form_of(3, -1, 2), :flip).contains("inside the unit circle")
  expect of_step(form_of(2, 2, 3), none).contains("on the boundary")
  expect of_step(form_of(2, 1, 2), none).contains("on the boundary")
  expect of_step(form_of(2, -1, 3), none).contains("inside the golden tile")
}
