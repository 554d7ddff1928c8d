// The keys that step and play, and those that move around the picture.
import test_tabs { BrowserTab, css, wait }

import ./helpers/driving { click_tile, open }
import ./helpers/reading { text_of, tick_at, translation }

with test_tabs

// The picture comes just before its buttons.
fn tab_to_picture(tab: BrowserTab) { tab.press_in("Zoom in", "shift+tab") }

test "the keys slide the picture, and pick a tile" {
  tab = open("/?f=2_1_3")
  zero = tick_at(tab, "0")
  tab_to_picture(tab)
  for _ in 0..8 { tab.press("left") }
  expect tick_at(tab, "0").is_near(zero + 180.0, 0.01)
  for _ in 0..8 { tab.press("up") }
  tab.press("enter")
  expect text_of(tab, ".chain .triple") == "(2, 5, 6) (2, 1, 3)"
}

fn view_of(tab: BrowserTab) -> Text? { tab.attribute(css(".domain"), "d") }

test "in each topic, the keys slide and zoom as a drag and the buttons do" {
  set_time_limit(120s)
  address = "/?topic={each("reduce", "compare", "census")}"
  (by_keys, by_mouse) = (open(address), open(address))
  tab_to_picture(by_keys)
  width = if address.ends_with("census") { 420.0 } else { 900.0 }
  for (key, way) in [("left", 1.0), ("right", -1.0)] {
    for _ in 0..4 { by_keys.press(key) }
    by_mouse.point_at(css("#plane"), 200, 200)
    by_mouse.pointer_down()
    by_mouse.point_at(css("#plane"), 200.0 + way * width / 10.0, 200)
    by_mouse.pointer_up()
    expect tick_at(by_keys, "0").is_near(tick_at(by_mouse, "0"), 1.5)
  }

  opening = view_of(by_keys)
  by_keys.press("+")
  expect view_of(by_keys) != opening
  by_keys.press("0")
  by_mouse.click("Show all")
  wait(3s)
  expect view_of(by_keys) == view_of(by_mouse)
  expect text_of(by_keys, "#progress") == text_of(by_mouse, "#progress")
}

test "the keys offer and pick what the pointer would, at every height" {
  set_time_limit(120s)
  tab = open("/?topic={each("reduce", "compare")}")
  tab_to_picture(tab)

  // This leaves the cusp at −1/2, above which there are few tiles.
  for _ in 0..2 { tab.press("right") }
  for _ in 0..30 { tab.press("up") }
  var offers = Set<Text>()
  for _ in 0..22 {
    by_keys = text_of(tab, "#offer").strip_prefix("Enter for ") else panic("nothing is offered")
    (x, y) = translation(tab, ".sight")
    tab.point_at(css("#plane"), x, y)
    expect text_of(tab, "#offer") == "Click for {by_keys}"
    offers.add(by_keys)
    for _ in 0..2 { tab.press("down") }
  }

  expect offers.size >= 4
  last = text_of(tab, "#offer")
  tab.press("enter")
  expect tab.texts(css(".chain li:first-child .triple")).last() == last.strip_prefix("Enter for ")
}

test "after a click on the picture, the arrows still step" {
  tab = open()
  click_tile(tab, tick_at(tab, "−1"), 100)
  tab.press("right")
  wait(3s)
  expect text_of(tab, "#progress") == "Step 1 of 1" and tab.count(css(".sight")) == 0
}

test "the keys step and play, except in a field or on the tabs" {
  tab = open()
  for key in ["right", "right", "left"] { tab.press(key) }
  wait(3s)
  expect text_of(tab, "#progress") == "Step 1 of 5"
  tab.press("p")
  wait(8s)
  tab.press_in("a of f", "left")
  wait(3s)
  expect text_of(tab, "#progress") == "Step 5 of 5"
  tab.press_in("Reduce", "right")
  wait(3s)
  expect text_of(tab, "#verdict, #progress") == "Equivalent Step 0 of 5"
}

test "Enter in a field plays the reduction" {
  tab = open()
  tab.press_in("c of f", "enter")
  wait(8s)
  expect text_of(tab, "#progress") == "Step 5 of 5"
}
