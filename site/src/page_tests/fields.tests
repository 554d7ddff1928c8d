// What can be typed, and what shows while a form is wrong.
import test_tabs { css }

import ./helpers/driving { open, open_topic }
import ./helpers/reading { text_of }

with test_tabs

test "the picture follows the form, and has no route while the form is wrong" {
  tab = open()
  expect tab.count(css(".hop")) == 5
  tab.type("b of f", "-68")
  expect tab.has_text(css(".alert"), "indefinite") and tab.count(css(".hop")) == 0
  tab.type("b of f", "-30")
  expect tab.count(css(".alert")) == 0 and tab.count(css(".hop")) == 1
}

test "a field that is emptied late in a reduction leaves no old result" {
  tab = open()
  tab.click(css(".chain li:last-child button"))
  tab.type("c of f", "")
  expect text_of(tab, ".alert") == "Enter a whole number for c."
  expect tab.count(css("#polynomial, .chain, .marker")) == 0 and tab.is_disabled("Play")
}

test "there is no verdict while either form is half typed" {
  tab = open_topic("Compare")
  expect text_of(tab, "#verdict") == "Equivalent"
  tab.type(each("b of f", "b of g"), "-")
  expect tab.count(css("#verdict")) == 0 and tab.count(css(".chain")) == 1
}

test "an en dash is a minus, in a form and in the discriminant" {
  tab = open("/?topic=compare&f=2_1_3&g=2_1_3")
  tab.type("b of f", "–1")
  expect text_of(tab, "#verdict, .outcome span") == "Not equivalent (2, −1, 3) (2, 1, 3)"
  for typed in ["1–", "––1", "1,000"] {
    tab.type("b of f", typed)
    expect text_of(tab, ".alert, #verdict") == "Enter a whole number for b."
  }

  tab.click("All reduced forms")
  tab.type("Discriminant", "–23")
  expect text_of(tab, "#class-number") == "h(−23) = 3"
}
