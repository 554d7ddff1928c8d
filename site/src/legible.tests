// A figure that's partly hidden can be read as another.
import test_tabs { BrowserTab, css, wait }

import ./reading { open }

with test_tabs

fn open_at(width: Int, query: Str) -> BrowserTab {
  tab = open("/?{query}")
  tab.resize(width, 900)
  wait(1s)
  tab
}

fn is_in_picture(tab: BrowserTab, selector: Str) -> Bool {
  picture = tab.bounding_box(css("#plane"))
  tab.bounding_boxes(css(selector)).all(
    box => picture.x <= box.x
      and box.x + box.width <= picture.x + picture.width
      and picture.y <= box.y
      and box.y + box.height <= picture.y + picture.height
  )
}

fn is_clear_of_buttons(tab: BrowserTab, selector: Str) -> Bool {
  buttons = tab.bounding_boxes(css(".zoom button"))
  tab.bounding_boxes(css(selector)).all(box => not buttons.any(button => button.overlaps(box)))
}

test "g's caption isn't cut off when its root is on the axis" {
  expect is_in_picture(open_at(1280, "topic=compare&g=164376_-144259_31651"), ".caption")
}

test "on a phone, the buttons don't cover the caption of a high root" {
  expect is_clear_of_buttons(open_at(360, "f=1_0_1000"), ".caption")
}

test "five digits fit their field on a small phone" {
  expect not open_at(320, "f=88888_1_1").overflows_horizontally(css("input"))
}
