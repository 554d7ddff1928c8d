// The group that a discriminant's primitive reduced forms make.
import ./classes { common_factor }
import ./composition { powers, product }
import ./form { Form }

// `factors` has the sizes of the cyclic factors, each of which divides the next.
pub data ClassGroup {
  orders: Map<Form, Int>,
  factors: List<Int>,
  genera: Map<Form, Int>,
  genus_count: Int,
}

// `listed` has all the reduced forms of a discriminant, in the order that numbers the genera.
pub fn class_group(listed: [Form]) -> ClassGroup {
  forms = listed.filter(form => common_factor(form) == 1)
  orders = orders_of(forms)
  (genera, genus_count) = genera_of(forms)
  ClassGroup { orders, factors: cyclic_factors(orders.values()), genera, genus_count }
}

// One walk round a form's powers gives all of their orders. A walk of n steps is the first to reach
// its φ(n) generators, so all the walks together take fewer than five products for each form.
fn orders_of(forms: [Form]) -> Map<Form, Int> {
  var orders = Map<Form, Int>()
  for form in forms {
    if orders.has(form) { continue }
    cycle = powers(form)
    for at, power in cycle { orders[power] = cycle.size / cycle.size.gcd(at + 1) }
  }

  orders
}

// Finds a commutative group's factors from its members' orders, beginning with the largest.
fn cyclic_factors(orders: [Int]) -> List<Int> {
  var factors = List<Int>()
  var rest = orders.size
  while rest > 1 {
    size = next_factor(orders, factors, rest)
    factors.insert(0, size)
    rest /= size
  }

  factors
}

// A cyclic group of size d has gcd(n, d) members whose order divides n. That's all of them just
// when d divides n, so the least n that takes in all of the rest is the largest factor that's left.
fn next_factor(orders: [Int], found: [Int], rest: Int) -> Int {
  bound = rest.gcd(found.first() else rest)
  for n in 2..=bound {
    if bound % n != 0 { continue }
    var expected = rest
    for size in found { expected *= size.gcd(n) }
    if orders.count(order => n % order == 0) == expected { return n }
  }

  panic("these aren't the orders of a commutative group")
}

// Returns the number of each form's genus, and how many there are.
fn genera_of(forms: [Form]) -> (Map<Form, Int>, Int) {
  squares = Set.of(forms.map(form => product(form, form)))
  var genera = Map<Form, Int>(), count = 0
  for form in forms {
    if genera.has(form) { continue }
    count += 1
    for square in squares { genera[product(form, square)] = count }
  }

  (genera, count)
}
