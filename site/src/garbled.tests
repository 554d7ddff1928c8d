// A link can be cut short or mangled on its way.
import test_tabs { BrowserTab, css, wait }

import ./reading { enter, fields_of, open, text_of }

with test_tabs

fn sentence(name: Str) -> Text {
  "The form {name} in this link couldn't be read. Enter it again."
}

test "a g that was cut short gets no verdict until it's typed again" {
  tab = open("/?topic=compare&f=24_-67_47&g=2_1")
  for _ in 0..2 {
    expect fields_of(tab, "f") == ["24", "-67", "47"] and fields_of(tab, "g") == ["", "", ""]
    expect text_of(tab, ".alert") == sentence("g") and tab.count(css("#verdict")) == 0
    wait(2s)
    tab.reload()
  }

  enter(tab, "g", 2, 1, 3)
  expect tab.count(css(".alert")) == 0 and text_of(tab, "#verdict") == "Equivalent"
  expect text_of(tab, "#matrix .matrix span") == "−3 −4 −2 −3"
}

test "a garbled f has no steps" {
  tab = open("/?f={each("1,1,6", "1_1_6_2")}")
  expect fields_of(tab, "f") == ["", "", ""] and text_of(tab, ".alert") == sentence("f")
  expect tab.count(css("#polynomial, .chain, .marker")) == 0
}
