// The browser's Back undoes a click that replaced what was in the fields.
import test_tabs { BrowserTab, css, wait }

import ./reading { enter, fields_of, open, text_of }

with test_tabs

test "Back brings back a form that was typed a moment before an example" {
  tab = open()
  enter(tab, "f", 31, 24, 5)
  tab.click("On the arc")
  tab.click("On the arc")
  tab.back()
  expect fields_of(tab, "f") == ["31", "24", "5"] and text_of(tab, "#progress") == "Step 0 of 4"
  expect tab.texts(css(".chain .triple")).last() == "(3, −2, 4)"
  tab.forward()
  expect fields_of(tab, "f") == ["2", "-1", "2"]
}

test "one Back restores both forms, even if one was half typed" {
  tab = open("/?topic=compare")
  enter(tab, "f", 31, 24, 5)
  for (field, text) in [("a of g", "7"), ("b of g", "-"), ("c of g", "")] { tab.type(field, text) }
  tab.click("Mirror images")
  tab.back()
  expect fields_of(tab, "f") == ["31", "24", "5"] and fields_of(tab, "g") == ["7", "-", ""]
  expect text_of(tab, ".alert, #verdict") == "Enter a whole number for b."
}

test "one Back undoes Use as f, with its tab and the typed discriminant" {
  tab = open("/?topic=census")
  tab.type("Discriminant", "-47")
  tab.click("Show (3, −1, 4)")
  tab.click("Use as f")
  tab.back()
  expect text_of(tab, "[role=tab][aria-selected=true]") == "All reduced forms"
  expect fields_of(tab, "f") == ["24", "-67", "47"] and tab.value("Discriminant") == "-47"
  expect text_of(tab, "#class-number") == "h(−47) = 5"
}
