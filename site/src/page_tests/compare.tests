// Compare's verdicts, and the matrix or the reason that goes with each.
import test_tabs { css, wait }

import ./helpers/driving { enter, open, open_topic }
import ./helpers/reading { is_marked_at, text_of }

with test_tabs

test "equivalent forms get a matrix, and their roots meet" {
  tab = open_topic("Compare")
  enter(tab, "f", 2, 5, 6)
  enter(tab, "g", 4, 3, 2)
  expect text_of(tab, "#verdict") == "Equivalent"

  // By hand, 2(2x + y)² − 5(2x + y)x + 6x² = 4x² + 3xy + 2y².
  expect text_of(tab, "#substitution") == "f(2x + y, −x)"
  expect text_of(tab, "#matrix .matrix span") == "2 1 −1 0"
  expect text_of(tab, ".chain.form-g .triple") == "(4, 3, 2) (2, −3, 4) (2, 1, 3)"
  tab.click("Play")
  wait(5s)
  expect text_of(tab, "#progress") == "Step 2 of 2"
  expect is_marked_at(tab, "f", -0.25, 1.199) and is_marked_at(tab, "g", -0.25, 1.199)

  // The second form took more steps than the first has.
  tab.click("Reduce")
  expect text_of(tab, "#progress") == "Step 0 of 1"
}

test "mirror images are equivalent only on the boundary" {
  tab = open_topic("Compare")
  tab.click("Mirror images")
  expect text_of(tab, "#verdict") == "Not equivalent" and tab.count(css("#matrix")) == 0
  expect text_of(tab, ".outcome span") == "(2, 1, 3) (2, −1, 3)"
  expect text_of(tab, "#reason").contains("determinant −1")
  tab.click("Opposite walls")
  expect text_of(tab, "#verdict") == "Equivalent"
}

test "another class is told apart from another discriminant" {
  tab = open_topic("Compare")
  tab.click("Two classes of −20")
  expect text_of(tab, ".outcome > *") == "(1, 0, 5) D = −20 (2, 2, 3) D = −20"
  expect text_of(tab, "#reason").starts_with("The discriminants match")
  enter(tab, "g", 1, 0, 6)
  expect text_of(tab, ".outcome small") == "D = −20 D = −24"
  expect text_of(tab, "#reason").starts_with("The discriminants differ")
}

test "forms with a common factor can be equivalent, though they aren't composed" {
  tab = open("/?topic=compare&f=6_10_6&g=10_-14_6")
  expect text_of(tab, "#verdict, .outcome > *") == "Equivalent (2, 2, 6) D = −44 (2, 2, 6) D = −44"
  expect text_of(tab, "#matrix .matrix span, #matrix small") == "−1 0 2 −1 det = 1"
  expect text_of(tab, "#substitution") == "f(−x, 2x − y)"
  tab.click("Compose")
  expect text_of(tab, ".alert, #product")
    == "The form f has the common factor 2. Only primitive forms are composed."
}
