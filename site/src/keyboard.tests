import test_tabs { BrowserTab, css, wait }

import ./reading { open, text_of, tick_at }

with test_tabs

// The picture comes just before its buttons.
fn tab_to_picture(tab: BrowserTab) { tab.press_in("Zoom in", "shift+tab") }

test "the keys slide the picture, and pick a tile" {
  tab = open("/?f=2_1_3")
  zero = tick_at(tab, "0")
  tab_to_picture(tab)
  for _ in 0..8 { tab.press("left") }
  expect tick_at(tab, "0").is_near(zero + 180.0, 0.01)
  tab.press("enter")
  expect text_of(tab, ".chain .triple") == "(2, 5, 6) (2, 1, 3)"
}
