// What a link opens.
import test_tabs { css, wait }

import ./helpers/driving { enter, open, open_topic }
import ./helpers/reading { fields_of_both, text_of, topic_of }

with test_tabs

test "a link brings back the topic, both forms and the discriminant" {
  tab = open_topic("Compare")
  enter(tab, "f", 1, 0, 5)
  enter(tab, "g", 2, -2, 3)
  tab.click("All reduced forms")
  tab.click("−163")
  wait(2s)

  other = open(tab.address())
  expect text_of(other, "#class-number") == "h(−163) = 1"
  other.click("Compare")
  expect text_of(other, ".chain li:first-child .triple") == "(1, 0, 5) (2, −2, 3)"
}

test "a link to a form that isn't positive definite says so" {
  expect open("/?f=1_5_1").has_text(css(".alert"), "indefinite")
}

test "an unknown topic opens as Reduce, and a form that's left out as the usual one" {
  expect text_of(open("/?topic=none"), "#polynomial, .alert") == "24x² − 67xy + 47y²"
}

test "a new g keeps the link's discriminant, and a new f drops it until Back" {
  tab = open("/?topic=compose&f=3_2_5&g=2_0_7&d=-47")
  tab.click("Inverse of f")
  wait(1s)
  expect tab.address() == "/?topic=compose&f=3_2_5&g=3_-2_5&d=-47"
  tab.click("Use product as f")
  wait(1s)
  expect tab.address() == "/?topic=compose&f=1_0_14&g=3_-2_5"
  tab.back()
  tab.click("All reduced forms")
  expect text_of(tab, "#class-number") == "h(−47) = 5"
}

test "a link's parts can come in any order, with one that's unknown" {
  tab = open("/?g=2_%E2%88%921_3&x=1&topic=compare&f=2_1_3")
  for _ in 0..2 {
    expect topic_of(tab) == "Compare" and fields_of_both(tab) == ["2", "1", "3", "2", "−1", "3"]
    expect text_of(tab, "#verdict") == "Not equivalent"
    tab.reload()
  }
}
