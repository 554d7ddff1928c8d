// Dragging, pinching and the wheel. A test tab can't turn the wheel with a key held, so
// test/wheel.py does that to the built page.
import test_tabs { BrowserTab, css }

import ./helpers/driving { click_tile, open, open_sized }
import ./helpers/reading { text_of, tick_at }

with test_tabs

fn plane() -> Text { css("#plane") }

// The picture is scaled to fit, by a different amount on each of these screens. Fingers and ticks
// are both placed in its own units, but the page's handlers get the screen's pixels.
fn open_on_each_screen() -> BrowserTab { open_sized(each(390, 1280), 800, "f=2_-2_3") }

fn pinch(tab: BrowserTab, middle: F64, from: F64, to: F64) {
  tab.finger_down(plane(), middle - from / 2.0, 100)
  tab.finger_down(plane(), middle + from / 2.0, 100, finger: 2)
  tab.finger_move(plane(), middle - to / 2.0, 100)
  tab.finger_move(plane(), middle + to / 2.0, 100, finger: 2)
  tab.finger_up()
  tab.finger_up(finger: 2)
}

test "a pinch zooms about its middle by as much as the fingers spread, and picks no tile" {
  tab = open_on_each_screen()
  (zero, one) = (tick_at(tab, "0"), tick_at(tab, "1"))
  middle = zero + 0.75 * (one - zero)
  pinch(tab, middle, 60.0, 120.0)
  expect tick_at(tab, "0").is_near(middle + 2.0 * (zero - middle), 1.0)
  expect tick_at(tab, "1").is_near(middle + 2.0 * (one - middle), 1.0)
  pinch(tab, middle, 120.0, 60.0)
  expect tick_at(tab, "0").is_near(zero, 1.0) and tick_at(tab, "1").is_near(one, 1.0)
  expect text_of(tab, ".caption") == "(2, −2, 3)"
}

test "after a pinch is interrupted, one finger drags without zooming, and a tap picks a tile" {
  tab = open_on_each_screen()
  (zero, one) = (tick_at(tab, "0"), tick_at(tab, "1"))
  tab.finger_down(plane(), 100, 100)
  tab.finger_down(plane(), 200, 100, finger: 2)
  tab.cancel_touch()

  tab.finger_down(plane(), 120, 100)
  tab.finger_move(plane(), 145, 100)
  tab.finger_up()
  expect tick_at(tab, "0").is_near(zero + 25.0, 1.0)
  expect tick_at(tab, "1").is_near(one + 25.0, 1.0)

  click_tile(tab, tick_at(tab, "−1"), 60, is_touch: true)
  expect text_of(tab, ".chain .triple") == "(2, 6, 7) (2, 2, 3)"
}

test "the wheel by itself, or a finger that goes up, scrolls the page and not the picture" {
  tab = open_sized(1280, 600, "")
  (top, zero, one) = (tab.bounding_box(plane()).y, tick_at(tab, "0"), tick_at(tab, "1"))
  if each(true, false) {
    tab.scroll_by(plane(), 0, 60)
  } else {
    tab.finger_down(plane(), 200, 200)
    tab.finger_move(plane(), 200, 120)
    tab.finger_up()
  }

  expect tab.bounding_box(plane()).y < top - 30.0
  expect (tick_at(tab, "0"), tick_at(tab, "1")) == (zero, one) and tab.value("a of f") == "24"
}

test "a drag slides the picture, and stops when it's let go" {
  tab = open()
  before = tick_at(tab, "0")
  tab.point_at(css("#plane"), 300, 100)
  tab.pointer_down()
  tab.point_at(css("#plane"), 200, 100)
  tab.pointer_up()
  tab.point_at(css("#plane"), 100, 100)
  expect tick_at(tab, "0").is_near(before - 100.0, 1.0)
  expect tab.value("a of f") == "24"
}
