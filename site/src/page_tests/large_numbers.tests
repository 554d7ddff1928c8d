// The page runs as JavaScript, whose plain numbers are rounded past 2⁵³. The proofs are of the Stet
// source, and the rules' tests run as native code, so neither would see a digit that it loses.
import test_tabs { css }

import ./helpers/driving { enter, open }
import ./helpers/reading { text_of }
import ../rules/equivalence { compare }
import ../rules/form { Form, max_coefficient }
import ../rules/reduction { reduce }
import ../rules/samples { thin_form }

with test_tabs

const billion = 1_000_000_000

// With a and c this large, 4ac is past 2⁵³.
type Large = Int where 50_000_000 <= it <= max_coefficient

test "a discriminant past 2⁵³ keeps its last digit, at each step and in each topic" {
  tab = open()
  enter(tab, "f", billion, -1, billion)
  expect text_of(tab, "#discriminant") == "−3999999999999999999"
  expect text_of(tab, "#root") == "(1 + √−3999999999999999999) / 2000000000"
  tab.click(css(".chain li:last-child button"))
  expect text_of(tab, "#polynomial") == "1000000000x² + xy + 1000000000y²"
  expect text_of(tab, "#discriminant") == "−3999999999999999999"
  tab.click("Compare")
  expect text_of(tab, ".outcome small") == "D = −3999999999999999999 D = −23"
  tab.click("All reduced forms")
  expect tab.value("Discriminant") == "-3999999999999999999"
  expect text_of(tab, ".alert") == "This page lists the forms only down to D = −10,000,000."
}

test "two discriminants that round to the same float are told apart" {
  tab = open("/?topic=compare")
  enter(tab, "f", billion, -1, billion)
  enter(tab, "g", billion, 0, billion)
  expect text_of(tab, ".outcome small") == "D = −3999999999999999999 D = −4000000000000000000"
  expect text_of(tab, "#reason").starts_with("The discriminants differ")
  enter(tab, "g", billion, 1, billion)
  expect text_of(tab, "#verdict, #substitution") == "Equivalent f(−y, x)"
}

test "the last digits of b² and 4ac decide whether a form is definite" {
  tab = open()
  enter(tab, "f", billion, 2 * billion, billion)
  expect text_of(tab, ".alert").contains("degenerate")

  // This has D = 1.
  enter(tab, "f", billion, 2 * billion - 1, billion - 1)
  expect text_of(tab, ".alert").ends_with("It's positive definite when |b| ≤ 1999999998.")

  // This is (20001x + 20000y)² + (20000x + 19999y)².
  enter(tab, "f", 800_040_001, 1_600_000_000, 799_960_001)
  expect text_of(tab, "#discriminant, .chain li:last-child .triple") == "−4 (1, 0, 1)"
}

fn in_address(form: Form) -> Text { "{form.a}_{form.b}_{form.c}" }

fn printed(numbers: [Int], between: Str) -> Text {
  numbers.map(number => "{number}").join(between).replace("-", "−")
}

test "for large forms, the page's figures are those of the native code" (a: Large, c: Large) {
  set_time_limit(120s)
  (f, g) = (thin_form(a, c, true), thin_form(c, a, false))
  tab = open("/?topic=compare&f={in_address(f)}&g={in_address(g)}")
  for (name, form) in [("f", f), ("g", g)] {
    steps = reduce(form).steps
    expect tab.texts(css(".chain.form-{name} .triple"))
      == steps.map(step => "({printed([step.form.a, step.form.b, step.form.c], ", ")})")
    expect text_of(tab, ".chain.form-{name} .matrix span")
      == printed(steps.flat_map(step => step.matrix.entries()), " ")
  }

  expect compare(f, g) is :equivalent(matrix)
    and text_of(tab, "#matrix .matrix span") == printed(matrix.entries(), " ")
}
