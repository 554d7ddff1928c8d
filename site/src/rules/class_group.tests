import ./classes { Listable, class_number, reduced_forms }
import ./composition { order }
import ./reduction { reduce }
import ./samples { composite_by_search, form_of, primitive_forms }

fn group_of(discriminant: Listable) -> ClassGroup { class_group(reduced_forms(discriminant)) }

fn standing(group: ClassGroup, a: Int, b: Int, c: Int) -> (Int, Int)? {
  (try group.orders.get(form_of(a, b, c)), try group.genera.get(form_of(a, b, c)))
}

test "the groups agree with the tables" {
  known: List<(Listable, List<Int>, Int)> = [
    (-3, [], 1), (-36, [2], 2), (-56, [4], 2), (-84, [2, 2], 4), (-420, [2, 2, 2], 8),
    (-3299, [3, 9], 1), (-4027, [3, 3], 1), (-3_321_607, [3, 3, 63], 1),
    (-9_983_951, [2, 3184], 4), (-10_000_000, [2, 500], 4),
  ]

  for (discriminant, factors, genus_count) in known {
    group = group_of(discriminant)
    expect group.factors == factors and group.genus_count == genus_count
  }
}

test "each primitive form has its order and genus, and no other form has" {
  expect standing(group_of(-36), 2, 2, 5) == (2, 2) and standing(group_of(-36), 3, 0, 3) is none
  expect standing(group_of(-3299), 3, 1, 275) == (9, 1)
  expect standing(group_of(-3299), 11, 1, 75) == (3, 1)
  large = group_of(-9_983_951)
  expect standing(large, 2, 1, 1_247_994) == (3184, 2)
  expect standing(large, 3, 1, 831_996) == (1592, 3)
}

// These three follow the definitions, and share no code with the composition.
fn slow_product(f: Form, g: Form) -> Form { reduce(composite_by_search(f, g)).end().form }

fn slow_order(form: Form, principal: Form) -> Int {
  var power = form, count = 1
  while power != principal { (power, count) = (slow_product(power, form), count + 1) }
  count
}

fn slow_genera(forms: [Form]) -> List<Int> {
  squares = forms.map(form => slow_product(form, form))
  var genera = List<Int>()
  for at, form in forms {
    earlier = forms[..at].find_where(other => squares.any(it => slow_product(other, it) == form))
    genera.push(if earlier is some(mate) { genera[mate] } else { (genera.max() else 0) + 1 })
  }

  genera
}

test "the orders and genera of small discriminants are those that the definitions give" {
  set_time_limit(120s)
  for size in 3..=1500 {
    (forms, group) = (primitive_forms(-size), group_of(-size))
    expect forms.filter_map(form => group.orders.get(form))
      == forms.map(form => slow_order(form, forms[0]))
    expect forms.filter_map(form => group.genera.get(form)) == slow_genera(forms)
  }
}

test "in the largest groups, an order is the one that Compose counts out" {
  set_time_limit(120s)
  discriminant = each(-10_000_000, -9_983_951, -9_721_799)
  (forms, group) = (primitive_forms(discriminant), group_of(discriminant))
  for at in 0..forms.size by 97 { expect group.orders.get(forms[at]) == order(forms[at]) }
}

// Returns the orders in a product of cyclic groups, which fix a commutative group.
fn orders_in(factors: [Int]) -> List<Int> {
  var orders: List<Int> = [1]
  for size in factors {
    own = List.filled_by(size, at => size / size.gcd(at))
    orders = orders.flat_map(one => own.map(other => one / one.gcd(other) * other))
  }

  orders.sorted()
}

// Gauss counts the genera from the primes that divide D, without composing anything.
fn genera_by_gauss(size: Int) -> Int {
  var rest = size, odd_primes = 0, divisor = 3
  while rest % 2 == 0 { rest /= 2 }
  while rest > 1 {
    if rest % divisor == 0 { odd_primes += 1 }
    while rest % divisor == 0 { rest /= divisor }
    divisor += 2
  }

  of_two = if size % 4 == 3 or size % 16 == 12 { 0 } else if size % 32 == 0 { 2 } else { 1 }
  2.pow(odd_primes + of_two - 1)
}

fn expect_consistent(discriminant: Listable) {
  listed = reduced_forms(discriminant)
  (group, h) = (class_group(listed), class_number(listed))
  expect group.orders.size == h and group.orders.values().sorted() == orders_in(group.factors)
  for at, size in group.factors {
    expect size > 1 and (at == 0 or size % group.factors[at - 1] == 0)
  }

  expect group.genus_count == genera_by_gauss(-discriminant) and group.genera.size == h
  for genus in 1..=group.genus_count {
    expect group.genera.count((_, number) => number == genus) * group.genus_count == h
  }
}

test "the factors have the forms' orders, and the genera are as many as Gauss says, and equal" {
  set_time_limit(120s)
  for size in 3..=5000 {
    if size % 4 is 0 | 3 { expect_consistent(-size) }
  }
}

test "that holds for the largest discriminants, and for those with many genera" {
  set_time_limit(120s)
  expect_consistent(each(-10_000_000, -9_999_999, -9_983_951, -9_721_799, -8_168_160, -8_388_608))
}
