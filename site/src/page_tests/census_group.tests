// The class group, orders and genera in All reduced forms.
import test_tabs { BrowserTab, css }

import ./helpers/driving { click_header, open_list }
import ./helpers/reading { text_of }

with test_tabs

// Returns each row's a, b, c, order and genus.
fn rows(tab: BrowserTab) -> List<Text> {
  tab.texts(css("tbody td:nth-child(-n + 5)")).chunks(5).map(cells => Text(cells.join(" ").trim()))
}

test "each list names its group, and counts its genera" {
  set_time_limit(120s)
  tab = open_list(-4)
  for (discriminant, expected) in [
    (-3, "h(−3) = 1 trivial 1 genus"),
    (-36, "h(−36) = 2 C₂ 2 genera"),
    (-56, "h(−56) = 4 C₄ 2 genera"),
    (-84, "h(−84) = 4 C₂ × C₂ 4 genera"),
    (-420, "h(−420) = 8 C₂ × C₂ × C₂ 8 genera"),
    (-3299, "h(−3299) = 27 C₃ × C₉ 1 genus"),
    (-9_983_951, "h(−9983951) = 6368 C₂ × C₃₁₈₄ 4 genera"),
    (-10_000_000, "h(−10000000) = 1000 C₂ × C₅₀₀ 4 genera"),
  ] {
    tab.type("Discriminant", "{discriminant}")
    expect text_of(tab, "#class-number, #class-group, #genera") == expected
  }
}

test "a form keeps its order and genus however the list is sorted" {
  tab = open_list(-56)
  expect rows(tab) == ["1 0 14 1 1", "2 0 7 2 1", "3 −2 5 4 2", "3 2 5 4 2"]
  click_header(tab, "c")
  expect rows(tab) == ["3 −2 5 4 2", "3 2 5 4 2", "2 0 7 2 1", "1 0 14 1 1"]
}

test "and on whichever page it is" {
  tab = open_list(-3299)
  expect rows(tab)[2] == "3 1 275 9 1" and rows(tab)[8] == "11 1 75 3 1"

  // Each form of −5460 has a genus to itself.
  tab.type("Discriminant", "-5460")
  tab.click("Next page")
  expect text_of(tab, ".genus") == "11 12 13 14 15 16"
}

test "the longest list has its orders and genera" {
  shown = rows(open_list(-9_983_951))
  expect shown[2] == "2 1 1247994 3184 2" and shown[4] == "3 1 831996 1592 3"
}

test "an imprimitive form has no order or genus, and sorts last both ways" {
  tab = open_list(-36)
  (principal, other, imprimitive) = ("1 0 9 1 1", "2 2 5 2 2", "3 0 3")
  for column in ["Order", "Genus"] {
    click_header(tab, column)
    expect rows(tab) == [principal, other, imprimitive]
    click_header(tab, column)
    expect rows(tab) == [other, principal, imprimitive]
  }
}

test "orders sort by number, across the pages" {
  // In C₂₅, four forms have order 5.
  tab = open_list(-479)
  click_header(tab, "Order")
  expect text_of(tab, ".order") == "1 5 5 5 5 25 25 25 25 25"
  click_header(tab, "Order")
  tab.click("Page 3")
  expect text_of(tab, ".order") == "5 5 5 5 1"
}
