// All reduced forms: which discriminant is listed, and what can be done with a listed form.
import test_tabs { css, wait }

import ./helpers/driving { enter, open, open_list, open_topic }
import ./helpers/reading { scale_of, text_of }

with test_tabs

test "the list is that of f's discriminant, with f's class marked" {
  tab = open_topic("All reduced forms")
  expect text_of(tab, "#count, #class-number") == "3 reduced forms h(−23) = 3"
  expect text_of(tab, ".coefficient, .badge") == "1 1 6 principal boundary 2 −1 3 2 1 3 class of f"
}

test "a form that isn't primitive is listed and drawn, but not counted in h" {
  tab = open_topic("All reduced forms")
  tab.click("−36")
  wait(2s)
  expect text_of(tab, "#count, #class-number") == "3 reduced forms h(−36) = 2"
  expect text_of(tab, ".coefficient, .badge")
    == "1 0 9 principal 2 2 5 boundary 3 0 3 boundary factor 3"
  expect tab.count(css(".marker, #higher")) == 0

  // The roots are 3i, (−1 + 3i) / 2 and i.
  scale = scale_of(tab)
  dots = [scale.dot(0.0, 3.0), scale.dot(-0.5, 1.5), scale.dot(0.0, 1.0)]
  expect tab.attribute(css("#roots"), "d") == dots.join("")
}

test "a new f takes the list back from a typed discriminant" {
  tab = open_topic("All reduced forms")
  tab.type("Discriminant", "-47")
  expect text_of(tab, "#class-number") == "h(−47) = 5"
  enter(tab, "f", 1, 1, 41)
  expect text_of(tab, "#count, #class-number") == "1 reduced form h(−163) = 1"
}

test "a discriminant that can't be listed says why" {
  tab = open_topic("All reduced forms")
  for (typed, reason) in [
    ("-", "whole number"), ("0", "negative"), ("-5", "0 or 1 modulo 4"), ("-6", "0 or 1 modulo 4"),
    ("-10000003", "−10,000,000"),
  ] {
    tab.type("Discriminant", typed)
    expect tab.has_text(css(".alert"), reason) and tab.count(css("#count, .coefficient")) == 0
  }
}

test "the largest list comes in pages, and Show goes to a root that's out of view" {
  tab = open_topic("All reduced forms")
  tab.type("Discriminant", "-10000000")
  wait(2s)

  // This is the order of conductor 500 in the field of discriminant −40, so h is 2 × 500.
  expect text_of(tab, "#class-number") == "h(−10000000) = 1000"
  expect tab.count(css(".coefficient")) == 30 and tab.count(css("#higher")) == 1
  tab.click("Show (1, 0, 2500000)")
  wait(3s)
  expect text_of(tab, ".caption") == "(1, 0, 2500000)" and tab.count(css("#higher")) == 0
}

test "a listed form can be compared with f, or take its place" {
  tab = open_topic("All reduced forms")
  tab.click("Show (2, −1, 3)")
  tab.click("Compare with f")
  expect text_of(tab, "#verdict, .outcome span") == "Not equivalent (2, 1, 3) (2, −1, 3)"
  tab.click("All reduced forms")
  tab.click("Use as f")
  expect text_of(tab, "#polynomial") == "2x² − xy + 3y²"
}

test "a form that was shown is forgotten with its discriminant" {
  tab = open_topic("All reduced forms")
  tab.click("Show (1, 1, 6)")
  expect tab.is_visible("Use as f")
  tab.click("−163")
  expect not tab.is_visible("Use as f")
}

test "the roots above the picture are counted" {
  // Those are the roots of (1, 1, 120), (2, ±1, 60) and (3, ±1, 40).
  expect text_of(open_list(-479), "#higher") == "↑ 5 more"
}

test "Same as f brings back f's list, and only that list says what f reduces to" {
  tab = open_list(-479)
  expect text_of(tab, ".facts dd") == "h(−479) = 25 C₂₅ 1 genus"
    and not tab.is_visible("class of f")
  tab.click("Same as f")
  expect text_of(tab, ".facts dd") == "h(−23) = 3 C₃ 1 genus (2, 1, 3)"
    and tab.is_visible("class of f")
}

test "Show all brings in the roots that were above the picture" {
  tab = open_list(-479)
  tab.click("Show all")
  wait(3s)
  expect tab.count(css("#higher")) == 0
}

test "f's own form has every note that applies, and showing it adds no second disc" {
  tab = open("/?topic=census&f=3_-3_3")
  expect text_of(tab, "#count, #class-number") == "2 reduced forms h(−27) = 1"
  expect text_of(tab, ".facts > :nth-last-child(-n + 2)") == "f reduces to (3, 3, 3)"
  expect text_of(tab, ".coefficient, .order, .genus, .badge")
    == "1 1 7 1 1 principal boundary 3 3 3 class of f boundary factor 3"
  tab.click("Show (3, 3, 3)")
  wait(2s)
  expect tab.count(css(".disc")) == 1 and tab.texts(css(".letter, .caption")) == ["f", "(3, 3, 3)"]
  expect tab.is_visible("Use as f") and tab.is_visible("Compare with f")
  expect not tab.is_visible("Compose with f")
}
