// A button in the list opens another tab, whose answer may be far from where the button was.
import test_tabs { BrowserTab, css, wait }

import ./helpers/driving { aim_at, open_sized, press_at }
import ./helpers/reading { fields_of, fields_of_both, scrolled, text_of }

with test_tabs

fn is_in_view(tab: BrowserTab, selector: Str, window_height: F64) -> Bool {
  box = tab.bounding_box(css(selector))
  box.y > -1.0 and box.y + box.height < window_height + 1.0
}

fn tap_on_phone(button: Str) -> BrowserTab {
  tab = open_sized(390, 750, "topic=census&f=2_1_60")
  tab.tap("Show (2, −1, 60)")
  spot = aim_at(tab, button)
  for _ in 0..each(1, 2) { press_at(tab, spot, is_touch: true) }
  tab
}

test "on a phone, a tap or two on Compare with f shows the verdict" {
  set_time_limit(120s)
  tab = tap_on_phone("Compare with f")
  expect fields_of_both(tab) == ["2", "1", "60", "2", "-1", "60"]
  expect text_of(tab, "#verdict") == "Not equivalent" and is_in_view(tab, "#verdict", 750.0)
}

test "on a phone, a tap or two on Compose with f shows the product" {
  set_time_limit(120s)
  tab = tap_on_phone("Compose with f")
  expect fields_of_both(tab) == ["2", "1", "60", "2", "-1", "60"]
  expect text_of(tab, "#product") == "Product (1, 1, 120)" and is_in_view(tab, "#product", 750.0)
}

test "on a phone, a tap or two on Use as f shows the picture" {
  set_time_limit(120s)
  tab = tap_on_phone("Use as f")
  expect fields_of(tab, "f") == ["2", "-1", "60"] and is_in_view(tab, "#plane", 750.0)
}

test "on a desktop, Compare with f leaves the page at its top" {
  tab = open_sized(1280, 800, "topic=census")
  tab.click("Show (2, −1, 3)")
  tab.click("Compare with f")
  expect text_of(tab, "#verdict") == "Not equivalent" and scrolled(tab) == 0.0
}

// Each has a form f, a button, and what that button answers with. The alerts are refusals.
const answers: List<(Text, Text, Text)> = [
  ("2_1_60", "Use as f", "#plane"),
  ("2_1_60", "Compare with f", "#verdict"),
  ("2_1_60", "Compose with f", "#product"),
  ("1_0_1000000", "Compose with f", ".alert"),
  ("1_5_1", "Compare with f", ".alert"),
  ("7", "Compose with f", ".alert"),
]

test "in any window, by pointer or key, each answer is in view at once, and stays" {
  set_time_limit(5m)
  (width, height, is_by_key) =
    each((320, 560, false), (390, 750, true), (800, 400, false), (1280, 800, true))

  tab = open_sized(width, height, "")
  tab.set_reduced_motion(is_by_key)
  for (f, button, answer) in answers {
    tab.visit("/?topic=census&f={f}&d=-479")
    tab.type("Rows per page", "25")
    tab.click("Show (2, −1, 60)")
    if is_by_key { tab.press_in(button, "enter") } else { tab.click(button) }
    expect is_in_view(tab, answer, F64(height))
    place = scrolled(tab)
    wait(2s)
    expect scrolled(tab) == place
  }
}

test "an answer that's in view, even at the window's edge, scrolls nothing" {
  set_time_limit(3m)
  (f, button, answer) = answers[each(0..answers.size)]
  tab = open_sized(1280, 700, "topic=census&f={f}&d=-479")
  tab.click("Show (2, −1, 60)")
  tab.click(button)
  edge = (scrolled(tab) + tab.bounding_box(css(answer)).y).floor() - 2.0
  tab.back()
  tab.click("Show (2, −1, 60)")
  tab.scroll_by(css("html"), 0, edge - scrolled(tab))
  expect scrolled(tab) == edge
  tab.click(button)
  expect scrolled(tab) == edge
}

test "a click that stays in its tab scrolls nothing, though the answer is out of view" {
  set_time_limit(120s)
  (topic, button) = each(("compare", "Mirror images"), ("compose", "Use product as f"))
  tab = open_sized(390, 400, "topic={topic}")
  tab.click(button)
  expect scrolled(tab) == 0.0 and not is_in_view(tab, "#verdict, #product", 400.0)
}
