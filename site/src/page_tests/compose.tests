// Compose's product, identity, refusals and buttons.
import test_tabs { BrowserTab, css, wait }

import ./helpers/driving { enter, open, open_list }
import ./helpers/reading { fields_of, fields_of_both, is_marked_at, text_of, topic_of }

with test_tabs

const large_pair = "f=287399746_191122611_31774430&g=1776_1771_1810"

fn open_pair(forms: Str) -> BrowserTab { open("/?topic=compose&{forms}") }

// Returns F, the product, and the orders of f, g and the product.
fn answer(tab: BrowserTab) -> Text {
  ["#composite", "#product", ".outcome small"].map(part => text_of(tab, part)).join(" ")
}

fn sums(tab: BrowserTab) -> List<Text> { tab.texts(css("#big-x, #big-y")) }

test "Compose follows Compare, shares its forms and has its own link" {
  tab = open("/?topic=compare")
  expect tab.texts(css("[role=tab]")) == ["Reduce", "Compare", "Compose", "All reduced forms"]
  enter(tab, "g", 1, 1, 6)
  tab.click("Compose")
  wait(1s)
  expect fields_of(tab, "g") == ["1", "1", "6"] and text_of(tab, "#product") == "Product (2, 1, 3)"
  expect tab.address() == "/?topic=compose&f=24_-67_47&g=1_1_6"
}

test "the opening pair's product shows at once, with the identity behind it" {
  tab = open("/?topic=compose")
  expect text_of(tab, ".outcome span") == "(2, 1, 3) (2, 1, 3) (2, −1, 3)"
  expect answer(tab) == "(4, −3, 2) Product (2, −1, 3) order 3 order 3 order 3"
  expect text_of(tab, "#identity") == "(2x² + xy + 3y²)(2z² + zw + 3w²) = 4X² − 3XY + 2Y²"
  expect sums(tab) == ["X = xz + xw + yz − yw", "Y = 2xw + 2yz + yw"]
}

test "F's reduction plays as f's does in Reduce" {
  tab = open("/?topic=compose")
  expect text_of(tab, ".chain small") == "start of F flip S shift T⁻¹"
  expect text_of(tab, ".chain .triple") == "(4, −3, 2) (2, 3, 4) (2, −1, 3)"
  expect text_of(tab, ".chain .matrix span") == "1 0 0 1 0 −1 1 0 0 −1 1 −1"
  expect is_marked_at(tab, "F", 0.375, 0.599)
  tab.press("right")
  wait(2s)
  expect is_marked_at(tab, "F", -0.75, 1.199) and text_of(tab, "#substitution") == "F(−y, x)"
  tab.press("p")
  wait(2s)
  expect is_marked_at(tab, "F", 0.25, 1.199) and text_of(tab, "#progress") == "Step 2 of 2"
  expect text_of(tab, "#explanation").ends_with("No other reduced form is equivalent to F.")

  // This F has no moves, so the last step of the one before can't linger.
  enter(tab, "g", 1, 1, 6)
  expect text_of(tab, ".chain .triple") == "(2, 1, 3)" and tab.is_disabled("Play")
}

test "the reduced roots of f and g stay marked while F hops" {
  tab = open_pair("f=7_0_2&g=3_4_6")
  for _ in 0..3 {
    expect is_marked_at(tab, "f", 0.0, 1.871) and is_marked_at(tab, "g", 0.333, 1.247)
    expect tab.count(css(".arrow")) == 0 and tab.count(css(".caption")) == 1
    tab.press("right")
    wait(2s)
  }
}

test "a root that's out of view waits at the edge, until Whole route brings it in" {
  // The root of f is 790 high, and the route of F stays below 2.
  tab = open_pair("f=2_1_1247994&g=1201_275_2094")
  expect tab.attribute(css(".form-f .arrow"), "transform") == "rotate(-90)"
  tab.click("Whole route")
  wait(3s)
  expect tab.count(css(".arrow")) == 0 and tab.count(css(".pin")) == 3
}

test "forms on opposite walls multiply to the principal one" {
  tab = open_pair("f=2_-2_3&g=3_2_2")
  expect text_of(tab, ".outcome span") == "(2, 2, 3) (2, 2, 3) (1, 0, 5)"
  expect answer(tab) == "(1, 0, 5) Product (1, 0, 5) order 2 order 2 order 1"
  expect sums(tab) == ["X = 2xz + xw + yz − 2yw", "Y = xw + yz + yw"]
}

test "f and g keep their own places in the identity, and their own orders" {
  tab = open_pair("f=2_0_7&g=3_-2_5")
  expect text_of(tab, ".outcome > *") == "(2, 0, 7) order 2 (3, −2, 5) order 4 (3, 2, 5) order 4"
  expect text_of(tab, "#identity") == "(2x² + 7y²)(3z² − 2zw + 5w²) = 6X² + 4XY + 3Y²"
  expect sums(tab) == ["X = xz − xw − yz − 2yw", "Y = 2xw + 3yz − yw"]
  expect tab.texts(css("#m-and-e span")) == ["m = (b + b′)/2 = −1", "e = gcd(a, a′, m) = 1"]
}

test "where f, g and F are all the principal form, each still has its letter" {
  tab = open_pair("f=1_-1_1&g=3_3_1")
  expect text_of(tab, ".outcome span") == "(1, 1, 1) (1, 1, 1) (1, 1, 1)"
  expect answer(tab) == "(1, 1, 1) Product (1, 1, 1) order 1 order 1 order 1"
  expect text_of(tab, "#identity") == "(x² + xy + y²)(z² + zw + w²) = X² + XY + Y²"
  expect sums(tab) == ["X = xz − yw", "Y = xw + yz + yw"]
  expect tab.is_disabled("Play") and tab.texts(css(".letter")) == ["f", "g", "F"]
}

test "a large pair is exact, and the camera follows its deep root" {
  set_time_limit(120s)
  tab = open_pair(large_pair)
  expect text_of(tab, ".outcome span") == "(1783, 1753, 1794) (1776, 1771, 1810) (193, 169, 12630)"
  expect answer(tab)
    == "(3166608, 911083, 65534) Product (193, 169, 12630) order 6372 order 6372 order 1062"
  expect sums(tab) == ["X = xz − 256xw − 255yz − 254yw", "Y = 1783xw + 1776yz + 1762yw"]
  expect text_of(tab, "#progress, .chain li:last-child .matrix span") == "Step 0 of 4 −1 −17 7 118"
  expect tab.attribute("Follow the root", "aria-pressed") == "true"
  tab.click("Play")
  for _ in 0..6 {
    expect tab.attribute(css(".marker.form-F"), "transform") == "translate(450.0 258.5)"
    wait(1s)
  }
}

test "a pair that can't be composed gets one sentence, and nothing is worked out" {
  set_time_limit(120s)
  tab = open_pair("f=1_0_2500000&g=1_0_2500000")
  worked = css("#composite, #product, .outcome, #identity, .chain, .marker, #polynomial")
  expect text_of(tab, ".alert, #product") == "Product (1, 0, 2500000)"
  for (forms, sentence) in [
    ("f=2_2_2&g=1_0_1", "The discriminants, −12 and −4, differ."),
    ("f=1_0_9&g=3_0_3", "The form g has the common factor 3."),
    ("f=2_0_18&g=3_0_12", "The form f has the common factor 2."),
    ("f=1_0_4000000&g=2000_0_2000", "The form g has the common factor 2000."),
    ("f=1_0_2500001&g=1_0_2500001", "D = −10000004 is past the limit."),
    ("g=2_1", "The form g in this link couldn't be read."),
    ("f=1_5_1&g=2_2_2", "Here b² − 4ac > 0"),
  ] {
    tab.visit("/?topic=compose&{forms}")
    expect tab.texts(css(".alert")) is [only] and only.starts_with(sentence)
    expect tab.count(worked) == 0 and tab.is_disabled("Play")
  }
}

test "each example has the product that was worked by hand" {
  set_time_limit(120s)
  tab = open_pair("f=&g=")
  for (example, product) in [
    ("A square", "(2, −1, 3)"), ("Cyclic −56", "(2, 0, 7)"), ("Not cyclic −84", "(5, 4, 5)"),
    ("A large group", "(193, 169, 12630)"),
  ] {
    tab.click(example)
    expect text_of(tab, "#product") == "Product {product}"
  }
}

test "Inverse of f makes the product principal" {
  tab = open("/?topic=compose")
  tab.click("Inverse of f")
  expect fields_of(tab, "g") == ["2", "-1", "3"] and fields_of(tab, "f") == ["24", "-67", "47"]
  expect answer(tab) == "(1, 1, 6) Product (1, 1, 6) order 3 order 3 order 1"
  expect sums(tab) == ["X = 2xz − xw − 3yw", "Y = xw + yz"]
}

test "Inverse of f needs only an f that Reduce accepts" {
  (forms, g) = each(
    ("f=2_1_3&g=2_1", "2 -1 3"),
    ("f=4_2_6&g=1_0_1", "4 -2 6"),
    ("f=999999999_7_1000000000", "999999999 -7 1000000000"),
  )

  tab = open_pair(forms)
  expect tab.is_disabled("Use product as f")
  tab.click("Inverse of f")
  expect fields_of(tab, "g").join(" ") == g
  tab.type("a of f", "")
  expect tab.is_disabled("Inverse of f")
}

test "Use product as f keeps multiplying by g, and Back undoes one click" {
  tab = open_pair("f=3_2_5&g=3_2_5")
  expect answer(tab) == "(9, −4, 2) Product (2, 0, 7) order 4 order 4 order 2"
  for product in ["(3, −2, 5)", "(1, 0, 14)"] {
    tab.click("Next")
    tab.click("Use product as f")
    expect text_of(tab, "#product") == "Product {product}" and tab.is_focused("Use product as f")
  }

  tab.back()
  wait(3s)
  expect topic_of(tab) == "Compose" and text_of(tab, "#composite") == "(6, −4, 3)"
  expect fields_of_both(tab) == ["2", "0", "7", "3", "2", "5"]
  expect text_of(tab, "#progress").starts_with("Step 0") and tab.is_visible("Play")
}

test "a listed form can be composed with f, and three Backs return to the list" {
  tab = open("/?topic=census&f=2_2_11")
  tab.click("Show (3, 0, 7)")
  tab.click("Compose with f")
  expect text_of(tab, "#product, #composite") == "Product (5, 4, 5) (6, 6, 5)"
  tab.click("Use product as f")
  tab.click("Inverse of f")
  expect fields_of(tab, "g") == ["5", "4", "5"]
  expect text_of(tab, "#product, #composite") == "Product (1, 0, 21) (25, 4, 1)"
  for _ in 0..3 { tab.back() }
  expect text_of(tab, "#class-group, #genera") == "C₂ × C₂ 4 genera"
  expect fields_of(tab, "f") == ["2", "2", "11"]
}

test "only a primitive form is offered for composing" {
  tab = open_list(-36)
  tab.click("Show (2, 2, 5)")
  expect tab.is_visible("Compose with f")
  tab.click("Show (3, 0, 3)")
  expect tab.is_visible("Compare with f") and not tab.is_visible("Compose with f")
}

test "the guide explains composition, order and genus" {
  guide = text_of(open(), "footer")
  for words in ["Their composite F is", "order is its least positive power", "share a genus when"] {
    expect guide.contains(words)
  }
}
