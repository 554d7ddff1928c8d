import ./samples { form_of }

fn listed(discriminant: Listable) -> List<(Int, Int, Int)> {
  reduced_forms(discriminant).map(form => (Int(form.a), Int(form.b), Int(form.c)))
}

test "the lists agree with the textbooks" {
  expect listed(-3) == [(1, 1, 1)]
  expect listed(-4) == [(1, 0, 1)]
  expect listed(-12) == [(1, 0, 3), (2, 2, 2)]
  expect listed(-15) == [(1, 1, 4), (2, 1, 2)]
  expect listed(-56) == [(1, 0, 14), (2, 0, 7), (3, -2, 5), (3, 2, 5)]
  expect listed(-5).is_empty()
}

test "just the thirteen known discriminants have class number one" {
  var found = List<Int>()
  for size in 1..=1000 {
    if class_number(reduced_forms(-size)) == 1 { found.push(size) }
  }

  expect found == [3, 4, 7, 8, 11, 12, 16, 19, 27, 28, 43, 67, 163]
}

test "a common factor has to divide all three coefficients" {
  expect common_factor(form_of(6, 10, 15)) == 1
  expect common_factor(form_of(12, -18, 30)) == 6
  expect common_factor(form_of(4, 0, 6)) == 2
}

// For a prime p > 3 that is 3 modulo 4, Dirichlet gives h(−p) without looking at any form. It's
// the sum of the nonresidues less the sum of the residues, over p.
fn by_dirichlet(prime: Int) -> Int {
  var residues = 0
  for n in 1..=prime / 2 { residues += n * n % prime }
  (prime * (prime - 1) / 2 - 2 * residues) / prime
}

test "class numbers agree with Dirichlet's formula, up to the longest list" {
  prime = each(7, 23, 47, 163, 479, 1019, 9_999_991)
  expect class_number(reduced_forms(-prime)) == by_dirichlet(prime)
}

test "the multiples of a smaller discriminant's forms are listed, but not counted" {
  prime = each(7, 23, 47, 163, 479, 1019)
  forms = reduced_forms(-9 * prime)

  // A conductor of 3 multiplies h by 2 where 3 splits, and by 4 where it's inert.
  expect class_number(forms) == by_dirichlet(prime) * (if prime % 3 == 2 { 2 } else { 4 })
  expect forms.size - class_number(forms) == by_dirichlet(prime)
}
