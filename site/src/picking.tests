import test_tabs { BrowserTab, css }

import ./reading { open, text_of, tick_at }

with test_tabs

const refusal = "This tile's form is too large."

test "a click on a tile whose form is past the limit says so" {
  tab = open("/?f=999999999_7_1000000000")
  tab.point_at(css("#plane"), tick_at(tab, "−1"), 100)
  tab.pointer_down()
  tab.pointer_up()
  expect text_of(tab, "#offer") == refusal and tab.value("b of f") == "7"
}
