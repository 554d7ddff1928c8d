// A button in the list opens another tab, whose answer may be far from where the button was.
import test_tabs { BrowserTab, css }

import ./reading { aim_at, fields_of, open_sized, press_at, scrolled, text_of }

with test_tabs

fn is_in_view(tab: BrowserTab, selector: Str, window_height: F64) -> Bool {
  box = tab.bounding_box(css(selector))
  box.y > -1.0 and box.y + box.height < window_height + 1.0
}

fn tap_on_phone(button: Str) -> BrowserTab {
  tab = open_sized(390, 750, "topic=census&f=2_1_60")
  tab.tap("Show (2, −1, 60)")
  spot = aim_at(tab, button)
  for _ in 0..each(1, 2) { press_at(tab, spot, is_touch: true) }
  tab
}

test "on a phone, a tap or two on Compare with f shows the verdict" {
  set_time_limit(120s)
  tab = tap_on_phone("Compare with f")
  expect fields_of(tab, "f") + fields_of(tab, "g") == ["2", "1", "60", "2", "-1", "60"]
  expect text_of(tab, "#verdict") == "Not equivalent" and is_in_view(tab, "#verdict", 750.0)
}

test "on a phone, a tap or two on Compose with f shows the product" {
  set_time_limit(120s)
  tab = tap_on_phone("Compose with f")
  expect fields_of(tab, "f") + fields_of(tab, "g") == ["2", "1", "60", "2", "-1", "60"]
  expect text_of(tab, "#product") == "Product (1, 1, 120)" and is_in_view(tab, "#product", 750.0)
}

test "on a phone, a tap or two on Use as f shows the picture" {
  set_time_limit(120s)
  tab = tap_on_phone("Use as f")
  expect fields_of(tab, "f") == ["2", "-1", "60"] and is_in_view(tab, "#plane", 750.0)
}

test "on a desktop, Compare with f leaves the page at its top" {
  tab = open_sized(1280, 800, "topic=census")
  tab.click("Show (2, −1, 3)")
  tab.click("Compare with f")
  expect text_of(tab, "#verdict") == "Not equivalent" and scrolled(tab) == 0.0
}
