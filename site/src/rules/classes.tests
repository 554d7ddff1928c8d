fn listed(discriminant: Listable) -> List<(Int, Int, Int)> {
  reduced_forms(discriminant).map(form => (Int(form.a), Int(form.b), Int(form.c)))
}

test "the lists agree with the textbooks" {
  expect listed(-3) == [(1, 1, 1)]
  expect listed(-4) == [(1, 0, 1)]
  expect listed(-12) == [(1, 0, 3), (2, 2, 2)]
  expect listed(-15) == [(1, 1, 4), (2, 1, 2)]
  expect listed(-56) == [(1, 0, 14), (2, 0, 7), (3, -2, 5), (3, 2, 5)]
  expect listed(-5).is_empty()
}

test "just the thirteen known discriminants have class number one" {
  var found = List<Int>()
  for size in 1..=1000 {
    if class_number(reduced_forms(-size)) == 1 { found.push(size) }
  }

  expect found == [3, 4, 7, 8, 11, 12, 16, 19, 27, 28, 43, 67, 163]
}
