// What a link opens.
import test_tabs { css, wait }

import ./helpers/driving { enter, open, open_topic }
import ./helpers/reading { text_of }

with test_tabs

test "a link brings back the topic, both forms and the discriminant" {
  tab = open_topic("Compare")
  enter(tab, "f", 1, 0, 5)
  enter(tab, "g", 2, -2, 3)
  tab.click("All reduced forms")
  tab.click("−163")
  wait(2s)

  other = open(tab.address())
  expect text_of(other, "#class-number") == "h(−163) = 1"
  other.click("Compare")
  expect text_of(other, ".chain li:first-child .triple") == "(1, 0, 5) (2, −2, 3)"
}

test "a link to a form that isn't positive definite says so" {
  expect open("/?f=1_5_1").has_text(css(".alert"), "indefinite")
}

test "an unknown topic opens as Reduce, and a form that's left out as the usual one" {
  expect text_of(open("/?topic=none"), "#polynomial, .alert") == "24x² − 67xy + 47y²"
}
