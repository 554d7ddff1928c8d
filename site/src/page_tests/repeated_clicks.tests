// A click can put something else under the pointer, where the next click would land on it.
import test_tabs { BoundingBox, BrowserTab, css, wait }

import ./helpers/driving { Spot, aim_at, open, open_list, open_sized, press_at }
import ./helpers/reading { fields_of, fields_of_both, text_of, tick_at, topic_of }

with test_tabs

fn double_click_in_list(button: Str) -> (BrowserTab, Spot) {
  tab = open("/?topic=census")
  tab.click("Show (2, −1, 3)")
  spot = aim_at(tab, button)
  press_at(tab, spot)
  wait(each(0ms, 150ms, 400ms))
  press_at(tab, spot)
  (tab, spot)
}

test "a double-click on Compare with f compares the chosen form, in one step" {
  set_time_limit(120s)
  (tab, _) = double_click_in_list("Compare with f")
  expect fields_of_both(tab) == ["24", "-67", "47", "2", "-1", "3"]
  expect text_of(tab, "#verdict") == "Not equivalent"
  tab.back()
  expect topic_of(tab) == "All reduced forms"
}

test "a double-click on Use as f reduces the chosen form, in one step" {
  set_time_limit(120s)
  (tab, _) = double_click_in_list("Use as f")
  expect topic_of(tab) == "Reduce" and fields_of(tab, "f") == ["2", "-1", "3"]
  tab.back()
  expect topic_of(tab) == "All reduced forms"
}

test "a double-click on Compose with f composes the chosen form, in one step" {
  set_time_limit(120s)
  (tab, _) = double_click_in_list("Compose with f")
  expect fields_of(tab, "g") == ["2", "-1", "3"] and text_of(tab, "#product") == "Product (1, 1, 6)"
  tab.back()
  expect topic_of(tab) == "All reduced forms"
}

test "two seconds after a double-click, a click on the tile that's there places g" {
  set_time_limit(120s)
  (tab, spot) = double_click_in_list("Compare with f")
  wait(2s)
  press_at(tab, spot)
  expect fields_of(tab, "g") == ["2", "-3", "4"] and text_of(tab, "#verdict") == "Equivalent"
}

fn fields(tab: BrowserTab) -> List<Text> {
  fields_of(tab, "f") + tab.texts(css(".chain li:first-child .triple, #class-number"))
}

// This leaves out the picture's labels, which change as the camera glides.
fn words(tab: BrowserTab) -> List<Text> {
  tab.screen().lines().filter(line => not line.contains("half-plane)")).map(line => Text(line))
}

fn is_at(tab: BrowserTab, button: Str, spot: Spot) -> Bool {
  tab.is_visible(button)
    and tab.bounding_box(button).overlaps(BoundingBox { x: spot.x, y: spot.y, width: 1, height: 1 })
}

// A finger never lands in quite the same place twice.
fn press_again(tab: BrowserTab, spot: Spot, is_touch: Bool) {
  press_at(tab, Spot { ..spot, y: spot.y + if is_touch { 9.0 } else { 0.0 } }, is_touch: is_touch)
}

test "whatever another tab puts under the pointer, more clicks there do nothing" {
  set_time_limit(5m)
  (width, is_touch) = each((1280, false), (1024, true), (700, false), (390, true))
  tab = open_sized(width, 750, "")
  for (d, form) in [(-20, "(2, 2, 3)"), (-71, "(4, 3, 5)"), (-479, "(2, −1, 60)")] {
    for button in ["Use as f", "Compare with f", "Compose with f"] {
      tab.visit("/?topic=census&d={d}")
      tab.click("Show {form}")
      spot = aim_at(tab, button)
      press_at(tab, spot, is_touch: is_touch)
      after_one = words(tab)
      for gap in [100ms, 700ms, 1.2s] {
        wait(gap)
        press_again(tab, spot, is_touch)
      }

      wait(2s)
      expect words(tab) == after_one and tab.count(css("input:focus")) == 0
    }
  }
}

// Long numbers and warnings take more lines, so each of these pages shrinks at its first click.
const tall_pages: List<Text> = [
  "topic=reduce&f=2_1_1247994",
  "topic=reduce&f=1_5_1",
  "topic=compare&f=2_1_1247994&g=2_1_1247994",
  "topic=compose&f=2_1_1247994&g=7",
  "topic=compose&f=2_1_1247994&g=2_1_3",
  "topic=census&f=2_1_1247994&d=5",
]

test "once an example has moved away, clicks where it was replace nothing, however slow" {
  set_time_limit(5m)
  query = tall_pages[each(0..tall_pages.size)]
  tab = open_sized(each(1280, 320), 750, query)
  for example in tab.texts(css(".examples button:enabled")) {
    tab.visit("/?{query}")
    spot = aim_at(tab, example)
    press_at(tab, spot)
    if is_at(tab, example, spot) { continue }
    after_one = fields(tab)
    for gap in [700ms, 3s] {
      wait(gap)
      press_at(tab, spot)
      expect fields(tab) == after_one
    }
  }
}

test "a click too many on Next page doesn't use the form whose buttons have come up" {
  tab = open_list(-311)
  tab.click("Show (1, 1, 78)")
  middle = aim_at(tab, "Next page")
  spot = Spot { x: middle.x - 8.0, y: middle.y + 10.0 }
  press_at(tab, spot)
  expect is_at(tab, "Compose with f", spot)
  wait(700ms)
  press_at(tab, spot)
  expect topic_of(tab) == "All reduced forms"
}

test "a pick moves the camera, and more clicks there don't pick the tiles that it brings" {
  set_time_limit(3m)
  (width, is_touch) = each((1280, false), (390, true))
  tab = open_sized(width, 900, "topic={each("reduce", "compare")}")
  for (across, down) in [(0.2, 0.8), (0.5, 0.88), (0.9, 0.6)] {
    picture = tab.bounding_box(css("#plane"))
    spot = Spot { x: picture.x + across * picture.width, y: picture.y + down * picture.height }
    before = fields(tab)
    press_at(tab, spot, is_touch: is_touch)
    after_one = fields(tab)
    expect after_one != before
    for gap in [400ms, 700ms, if is_touch { 1s } else { 3s }] {
      wait(gap)
      press_again(tab, spot, is_touch)
      expect fields(tab) == after_one
    }
  }
}

test "a tile can be picked at the same spot once the pointer has left, or after Back or a scroll" {
  set_time_limit(3m)
  tab = open("/?topic=compare")
  spot = Spot { x: 1100, y: 490 }
  press_at(tab, spot)
  expect fields_of(tab, "g") != ["9", "25", "18"]
  wait(1s)
  match each("leave", "back", "scroll") {
    "leave" => tab.hover("Play")
    "back" => tab.back()
    else => {
      tab.point_at(css("html"), spot.x, spot.y)
      tab.scroll_by(css("html"), 0, 20)
    }
  }

  before = fields(tab)
  press_at(tab, spot)
  expect fields(tab) != before
}

test "quick taps on two buttons that are close together both count" {
  tab = open_sized(390, 750, "")
  (one, other) = (tab.bounding_box("On the wall"), tab.bounding_box("On the arc"))
  press_at(tab, Spot { x: one.x + one.width - 6.0, y: one.y + one.height / 2.0 }, is_touch: true)
  expect fields_of(tab, "f") == ["2", "-2", "3"]
  wait(200ms)
  press_at(tab, Spot { x: other.x + 6.0, y: other.y + other.height / 2.0 }, is_touch: true)
  expect fields_of(tab, "f") == ["2", "-1", "2"]
}

test "after a double-click, the picture can be dragged from that spot, and the keys still work" {
  set_time_limit(120s)
  (tab, spot) = double_click_in_list("Compare with f")
  wait(1s)
  zero = tick_at(tab, "0")
  tab.pointer_down()
  tab.point_at(css("html"), spot.x - 100.0, spot.y)
  tab.pointer_up()
  expect tick_at(tab, "0") < zero - 50.0
  tab.press_in("Mirror images", "enter")
  expect fields_of(tab, "g") == ["4", "-11", "9"]
}
