// A link can be cut short or mangled on its way.
import test_tabs { BrowserTab, css, wait }

import ./helpers/driving { enter, open }
import ./helpers/reading { fields_of, text_of }

with test_tabs

fn sentence(name: Str) -> Text {
  "The form {name} in this link couldn't be read. Enter it again."
}

test "a g that was cut short gets no verdict until it's typed again" {
  tab = open("/?topic=compare&f=24_-67_47&g=2_1")
  for _ in 0..2 {
    expect fields_of(tab, "f") == ["24", "-67", "47"] and fields_of(tab, "g") == ["", "", ""]
    expect text_of(tab, ".alert") == sentence("g") and tab.count(css("#verdict")) == 0
    wait(2s)
    tab.reload()
  }

  enter(tab, "g", 2, 1, 3)
  expect tab.count(css(".alert")) == 0 and text_of(tab, "#verdict") == "Equivalent"
  expect text_of(tab, "#matrix .matrix span") == "−3 −4 −2 −3"
}

test "a garbled f has no steps" {
  tab = open("/?f={each("1,1,6", "1_1_6_2")}")
  expect fields_of(tab, "f") == ["", "", ""] and text_of(tab, ".alert") == sentence("f")
  expect tab.count(css("#polynomial, .chain, .marker")) == 0
}

// Checks a form against the fields that its link gave, which are none if it was left out.
fn expect_as_given(tab: BrowserTab, name: Str, given: List<Text>?, usual: List<Text>) {
  fields = given else usual
  is_garbled = fields.size != 3
  shown: List<Text> = if is_garbled { ["", "", ""] } else { fields }
  expect fields_of(tab, name) == shown
  expect tab.is_visible(sentence(name)) == is_garbled
  if is_garbled {
    expect tab.count(css(".chain.form-{name}, .marker.form-{name}, #verdict")) == 0
  }
}

fn given_in(link: Str, name: Str) -> List<Text>? {
  pair = try link.split('&').list().first_where(part => part.cut('=').0 == name)
  (pair.cut('=').1 else "").split('_').list().map(field => Text(field))
}

test "wherever a link is cut, each form is the one that it gave or is said to be garbled" {
  set_time_limit(120s)
  forms = each("&f=31_24_5&g=2_-1_3_7", "&g=4_3_2&f=1,1_6_2_9")
  link = "/?topic=compare{forms.first_bytes(each(0..=21))}"
  tab = open(link)
  for _ in 0..2 {
    expect_as_given(tab, "f", given_in(link, "f"), ["24", "-67", "47"])
    expect_as_given(tab, "g", given_in(link, "g"), ["9", "25", "18"])
    wait(2s)
    tab.reload()
  }
}

test "a garbled form's sentence goes when that form is typed in or replaced, and only then" {
  tab = open("/?topic=compare&f=7&g=8")
  tab.type("b of g", "1")
  expect tab.texts(css(".alert")) == [sentence("f"), "Enter a whole number for a."]
  tab.type("b of g", "")
  wait(2s)
  tab.reload()
  expect tab.texts(css(".alert")) == [sentence("f"), "Enter a whole number for a."]
  tab.click("Same class")
  expect tab.count(css(".alert")) == 0
}

const discriminant_sentence = "The discriminant in this link couldn't be read. Enter it again."

test "a line break inside a coefficient garbles its form" {
  tab = open("/?f=2%0A4_-67_47")
  expect fields_of(tab, "f") == ["", "", ""] and text_of(tab, ".alert") == sentence("f")
  expect tab.count(css("#polynomial, .chain, .marker")) == 0
}

test "a line break inside the discriminant garbles it, until it's replaced" {
  tab = open("/?topic=census&f=2_1_3&d=-2%0A3")
  for _ in 0..2 {
    expect tab.value("Discriminant") == "" and text_of(tab, ".alert") == discriminant_sentence
    expect tab.count(css("#count, .coefficient")) == 0
    wait(2s)
    tab.reload()
  }

  tab.click("Same as f")
  expect text_of(tab, ".alert, #count, #class-number") == "3 reduced forms h(−23) = 3"
}

// Tries a line break before, inside and after a number of three characters. Only inside is it
// wrong.
fn broken(number: Str) -> (Text, Bool) {
  (mark, at) = (each("%0A", "%0D"), each(0..=3))
  (number[..at] + mark + number[at..], 0 < at < 3)
}

test "with a line break anywhere in a form, the fields show what was read or are empty" {
  set_time_limit(120s)
  var numbers: List<Text> = ["100", "-21", "300"]
  field = each(0..3)
  (number, is_inside) = broken(numbers[field])
  numbers[field] = number
  tab = open("/?topic=compare&f={numbers.join("_")}&g={numbers.join("_")}")
  for name in ["f", "g"] {
    expect fields_of(tab, name).join(" ") == if is_inside { "  " } else { "100 -21 300" }
    expect tab.is_visible(sentence(name)) == is_inside
  }

  expect text_of(tab, "#verdict") == if is_inside { "" } else { "Equivalent" }
}

test "with a line break anywhere in the discriminant, the field shows what was read or is empty" {
  (number, is_inside) = broken("-47")
  tab = open("/?topic=census&d={number}")
  expect (tab.value("Discriminant"), text_of(tab, ".alert, #class-number"))
    == if is_inside { ("", discriminant_sentence) } else { ("-47", "h(−47) = 5") }
  tab.type("Discriminant", "-")
  expect text_of(tab, ".alert") == "Enter a whole number for D."
}
