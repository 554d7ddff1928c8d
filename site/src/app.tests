import test_tabs { css, open_tab }

with test_tabs

test "the picture follows the form, and has no route while the form is wrong" {
  tab = open_tab("/")
  expect tab.count(css(".hop")) == 5
  tab.type("b of f", "-68")
  expect tab.has_text(css(".alert"), "indefinite") and tab.count(css(".hop")) == 0
  tab.type("b of f", "-30")
  expect tab.count(css(".alert")) == 0 and tab.count(css(".hop")) == 1
}
