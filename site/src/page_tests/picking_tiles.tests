// What a tile offers, and what a click or a tap on it does. A test tab has no middle button, so
// test/mouse_buttons.py tries the other buttons.
import test_tabs { BrowserTab, css }

import ./helpers/driving { click_tile, open }
import ./helpers/reading { fields_of, fields_of_both, text_of, tick_at }

with test_tabs

const refusal = "This tile's form is too large."

test "a click on a tile whose form is past the limit says so" {
  tab = open("/?f=999999999_7_1000000000")
  click_tile(tab, tick_at(tab, "−1"), 100)
  expect text_of(tab, "#offer") == refusal and tab.value("b of f") == "7"
}

// The start of the last chain is the form that a pick replaces, in either topic.
fn picked(tab: BrowserTab) -> Text {
  tab.texts(css(".chain li:first-child .triple")).last() else panic("there's no chain")
}

test "a click or a tap on another tile either picks its form or says why not" {
  set_time_limit(120s)
  (topic, is_touch) = (each("reduce", "compare"), each(false, true))
  var refused = 0
  for (x, y) in [(300, 100), (600, 100), (450, 300), (100, 330), (700, 400), (250, 415)] {
    tab = open("/?topic={topic}&f=200000000_1_300000000&g=200000000_1_300000000")
    click_tile(tab, F64(x), F64(y), is_touch: is_touch)
    is_refused = text_of(tab, "#offer") == refusal
    expect is_refused == (picked(tab) == "(200000000, 1, 300000000)")
    if is_refused { refused += 1 }
    tab.close()
  }

  // The first three tiles share an edge with the golden one, and the rest are too deep.
  expect refused == 3
}

test "the mark of a tap that was refused goes with its class" {
  tab = open("/?f=999999999_7_1000000000")
  click_tile(tab, 300, 100, is_touch: true)
  expect text_of(tab, "#offer") == refusal
  tab.tap("Five hops")
  expect tab.count(css("#offer")) == 0
}

test "a click on a tile starts from the form that it offered, and the axis offers none" {
  tab = open()
  tab.point_at(css("#plane"), 300, 435)
  expect tab.count(css("#offer")) == 0

  // The reduced root has a real part of −1/4, so the one in this tile has −5/4.
  tab.point_at(css("#plane"), tick_at(tab, "−1"), 100)
  expect text_of(tab, "#offer") == "Click for (2, 5, 6)"
  dot = tab.attribute(css(".offered-root"), "d") else panic("the offer has no root")
  expect tab.attribute(css(".orbit"), "d")?.contains(dot) == true
  click_tile(tab, tick_at(tab, "−1"), 100)
  expect text_of(tab, ".chain .triple") == "(2, 5, 6) (2, 1, 3)"
}

test "a click on a tile puts g there, in f's class" {
  tab = open("/?topic=compare")
  click_tile(tab, tick_at(tab, "−1"), 100)
  expect text_of(tab, ".chain li:first-child .triple") == "(24, −67, 47) (2, 5, 6)"
}

test "no tile is offered or picked, by the pointer or the keys" {
  tab = open("/?topic=compose")
  tab.point_at(css("#plane"), 300, 100)
  expect tab.count(css("#offer")) == 0
  click_tile(tab, 300, 100)
  tab.press_in(css(".keys"), "enter")
  expect fields_of_both(tab) == ["24", "-67", "47", "9", "25", "18"]
}

test "All reduced forms has no offer and no sight, and neither a click nor Enter picks there" {
  tab = open("/?topic=census")
  tab.point_at(css("#plane"), 100, 100)
  expect tab.count(css("#offer")) == 0
  click_tile(tab, 100, 100)
  tab.press_in(css(".keys"), "enter")
  expect tab.is_focused(css(".keys")) and tab.count(css("#offer, .sight")) == 0
  expect fields_of(tab, "f") == ["24", "-67", "47"] and tab.value("Discriminant") == "-23"
  tab.click("Compare")
  expect fields_of(tab, "g") == ["9", "25", "18"]
}
