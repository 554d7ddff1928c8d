// The group that a discriminant's primitive reduced forms make.
import ./classes { common_factor }
import ./composition { powers, product }
import ./form { Form }

pub type Order = Int where it >= 1

// `factors` has the sizes of the cyclic factors, each of which divides the next.
pub data ClassGroup {
  orders: Map<Form, Order>,
  factors: List<Int>,
  genera: Map<Form, Int>,
  genus_count: Int,
}

// `listed` has all the reduced forms of a discriminant, in the order that numbers the genera.
pub fn class_group(listed: [Form]) -> ClassGroup {
  forms = listed.filter(form => common_factor(form) == 1)
  orders = orders_of(forms)
  (genera, genus_count) = genera_of(forms)
  ClassGroup { orders, factors: cyclic_factors(orders.values()), genera, genus_count }
}

// One walk round a form's powers gives all of their orders. A walk of n steps is the first to reach
// its φ(n) generators, so all the walks together take fewer than five products for each form.
fn orders_of(forms: [Form]) -> Map<Form, Order> {
  var orders = Map<Form, Order>()
  for form in forms {
    if orders.has(form) { continue }
    cycle = powers(form)
    for at, power in cycle { orders[power] = cycle.size / cycle.size.gcd(at + 1) }
  }

  orders
}

// Finds a commutative group's factors from its members' orders, beginning with the largest.
fn cyclic_factors(orders: [Order]) -> List<Int> {
  claim if orders.size > 0 { multiplied(result) == orders.size }
  claim every size in result { size >= 2 }
  claim every at in 1..result.size { result[at] % result[at - 1] == 0 }
  claim if result.last() is some(largest) {
    every order in orders { largest % order == 0 }
  }

  var factors = List<Int>()
  var rest = orders.size
  while rest > 1 {
    invariant rest * multiplied(factors) == orders.size and (rest >= 1 or orders.size == 0)

    size = next_factor(orders, factors, rest)
    factors.insert(0, size)
    rest /= size
  }

  factors
}

spec fn multiplied(sizes: [Int]) -> Int {
  if sizes.is_empty() { 1 } else { sizes[0] * multiplied(sizes[1..]) }
}

// A cyclic group of size d has gcd(n, d) members whose order divides n. That's all of them just
// when d divides n, so the least n that takes in all of the rest is the largest factor that's left.
fn next_factor(orders: [Order], found: [Int], rest: Int) -> Int {
  proved require rest >= 2 and every size in found { size >= 2 }
  claim result >= 2 and rest % result == 0
  claim if found.first() is some(last) { last % result == 0 }
  claim if found.is_empty() and rest == orders.size {
    every order in orders { result % order == 0 }
  }

  bound = rest.gcd(found.first() else rest)
  for n in 2..=bound {
    if bound % n != 0 { continue }
    var expected = rest
    for size in found {
      invariant if found.is_empty() { expected == rest }

      expected *= size.gcd(n)
    }

    if orders.count(order => n % order == 0) == expected { return n }
  }

  panic("these aren't the orders of a commutative group")
}

// Returns the number of each form's genus, and how many there are.
fn genera_of(forms: [Form]) -> (Map<Form, Int>, Int) {
  squares = Set.of(forms.map(form => product(form, form)))
  var genera = Map<Form, Int>(), count = 0
  for form in forms {
    if genera.has(form) { continue }
    count += 1
    for square in squares { genera[product(form, square)] = count }
  }

  (genera, count)
}
