import test_tabs { BrowserTab, css }

import ./reading { open, text_of, tick_at }

with test_tabs

const refusal = "This tile's form is too large."

test "a click on a tile whose form is past the limit says so" {
  tab = open("/?f=999999999_7_1000000000")
  tab.point_at(css("#plane"), tick_at(tab, "−1"), 100)
  tab.pointer_down()
  tab.pointer_up()
  expect text_of(tab, "#offer") == refusal and tab.value("b of f") == "7"
}

// The start of the last chain is the form that a pick replaces, in either topic.
fn picked(tab: BrowserTab) -> Text {
  tab.texts(css(".chain li:first-child .triple")).last() else panic("there's no chain")
}

test "a click or a tap on another tile either picks its form or says why not" {
  set_time_limit(120s)
  (topic, is_touch) = (each("reduce", "compare"), each(false, true))
  var refused = 0
  for (x, y) in [(300, 100), (600, 100), (450, 300), (100, 330), (700, 400), (250, 415)] {
    tab = open("/?topic={topic}&f=200000000_1_300000000&g=200000000_1_300000000")
    if is_touch {
      tab.finger_down(css("#plane"), F64(x), F64(y))
      tab.finger_up()
    } else {
      tab.point_at(css("#plane"), F64(x), F64(y))
      tab.pointer_down()
      tab.pointer_up()
    }

    is_refused = text_of(tab, "#offer") == refusal
    expect is_refused == (picked(tab) == "(200000000, 1, 300000000)")
    if is_refused { refused += 1 }
    tab.close()
  }

  // The first three tiles share an edge with the golden one, and the rest are too deep.
  expect refused == 3
}

test "the mark of a tap that was refused goes with its class" {
  tab = open("/?f=999999999_7_1000000000")
  tab.finger_down(css("#plane"), 300, 100)
  tab.finger_up()
  expect text_of(tab, "#offer") == refusal
  tab.tap("Five hops")
  expect tab.count(css("#offer")) == 0
}
