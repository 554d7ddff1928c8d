import test_tabs { css, wait }

import ./helpers/driving { enter, open, open_topic }
import ./helpers/reading { text_of }

with test_tabs

test "a link brings back the topic, both forms and the discriminant" {
  tab = open_topic("Compare")
  enter(tab, "f", 1, 0, 5)
  enter(tab, "g", 2, -2, 3)
  tab.click("All reduced forms")
  tab.click("−163")
  wait(2s)

  other = open(tab.address())
  expect text_of(other, "#class-number") == "h(−163) = 1"
  other.click("Compare")
  expect text_of(other, ".chain li:first-child .triple") == "(1, 0, 5) (2, −2, 3)"
}

test "a link to a form that isn't positive definite says so" {
  expect open("/?f=1_5_1").has_text(css(".alert"), "indefinite")
}

test "an unknown topic opens as Reduce, and a form that's left out as the usual one" {
  expect text_of(open("/?topic=none"), "#polynomial, .alert") == "24x² − 67xy + 47y²"
}

test "a reload keeps a form that has an underscore in a field" {
  tab = open("/?f=5_1_7")
  tab.type("c of f", "1_000")
  wait(2s)
  tab.reload()
  expect [tab.value("a of f"), tab.value("b of f"), tab.value("c of f")] == ["5", "1", "1_000"]
}

// This has whatever could mean something in an address.
const marks = ` !"#$%&'()*+,-./:;<=>?@[\]^_{|}~ %25 %5F %26 −௧ `

test "a reload keeps every field as it was typed" {
  fields = ["a of f", "b of f", "c of f", "a of g", "b of g", "c of g"]
  tab = open("/?topic=compare")
  for at, field in fields { tab.type(field, "{marks}{at}") }
  tab.click("All reduced forms")
  tab.type("Discriminant", marks)
  wait(2s)
  tab.reload()
  expect tab.value("Discriminant") == marks
  tab.click("Compare")
  for at, field in fields { expect tab.value(field) == "{marks}{at}" }
}
