// A figure that's partly hidden can be read as another.
import test_tabs { BrowserTab, css, wait }

import ./reading { open, tick_at }

with test_tabs

fn open_at(width: Int, query: Str) -> BrowserTab {
  tab = open("/?{query}")
  tab.resize(width, 900)
  wait(1s)
  tab
}

fn is_in_picture(tab: BrowserTab, selector: Str) -> Bool {
  picture = tab.bounding_box(css("#plane"))
  tab.bounding_boxes(css(selector)).all(
    box => picture.x <= box.x
      and box.x + box.width <= picture.x + picture.width
      and picture.y <= box.y
      and box.y + box.height <= picture.y + picture.height
  )
}

fn is_clear_of_buttons(tab: BrowserTab, selector: Str) -> Bool {
  buttons = tab.bounding_boxes(css(".zoom button"))
  tab.bounding_boxes(css(selector)).all(box => not buttons.any(button => button.overlaps(box)))
}

test "g's caption isn't cut off when its root is on the axis" {
  expect is_in_picture(open_at(1280, "topic=compare&g=164376_-144259_31651"), ".caption")
}

test "on a phone, the buttons don't cover the caption of a high root" {
  expect is_clear_of_buttons(open_at(360, "f=1_0_1000"), ".caption")
}

test "five digits fit their field on a small phone" {
  expect not open_at(320, "f=88888_1_1").overflows_horizontally(css("input"))
}

test "every field shows all of a coefficient of any length" {
  set_time_limit(120s)
  tab = open_at(each(320, 360, 1280), "")
  for length in 1..=10 {
    tab.type("a of f", "8".repeat(length))
    expect not tab.overflows_horizontally(css("input"))
  }
}

fn expect_legible(tab: BrowserTab, selector: Str) {
  expect is_in_picture(tab, selector)
  expect is_clear_of_buttons(tab, selector)
}

test "at every step, the captions show in full" {
  set_time_limit(120s)
  tab = open_at(each(320, 700, 1280), "")
  for forms in [
    "f=1000000000_-1999999999_1000000000&g=1_63245_1000000000",
    "f=1_-20_122&g=1000_-21_1",
    "f=7_-40_100&g=24_-67_47",
  ] {
    tab.visit("/?topic=compare&{forms}")
    loop {
      expect_legible(tab, ".caption")
      if tab.is_disabled("Next") { break }
      tab.press("right")
      wait(2s)
    }
  }
}

test "the longest offer, and the caption of a listed form, show in full" {
  set_time_limit(120s)
  tab = open_at(each(320, 700, 1000), "f=999999999_7_1000000000")
  tab.point_at(css("#plane"), tick_at(tab, "0"), 100)
  expect_legible(tab, "#offer")
  tab.visit("/?topic=census&d=-10000000")
  tab.click("Show (1, 0, 2500000)")
  wait(3s)
  expect_legible(tab, ".caption")
}
