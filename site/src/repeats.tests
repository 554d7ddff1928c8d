// A click can put something else under the pointer, where the next click would land on it.
import test_tabs { BrowserTab, css, wait }

import ./reading { Spot, aim_at, fields_of, open, press_at, text_of }

with test_tabs

fn topic(tab: BrowserTab) -> Text { text_of(tab, "[role=tab][aria-selected=true]") }

fn double_click_in_list(button: Str) -> (BrowserTab, Spot) {
  tab = open("/?topic=census")
  tab.click("Show (2, −1, 3)")
  spot = aim_at(tab, button)
  press_at(tab, spot)
  wait(each(0ms, 150ms, 400ms))
  press_at(tab, spot)
  (tab, spot)
}

test "a double-click on Compare with f compares the chosen form, in one step" {
  set_time_limit(120s)
  (tab, _) = double_click_in_list("Compare with f")
  expect fields_of(tab, "f") + fields_of(tab, "g") == ["24", "-67", "47", "2", "-1", "3"]
  expect text_of(tab, "#verdict") == "Not equivalent"
  tab.back()
  expect topic(tab) == "All reduced forms"
}

test "a double-click on Use as f reduces the chosen form, in one step" {
  set_time_limit(120s)
  (tab, _) = double_click_in_list("Use as f")
  expect topic(tab) == "Reduce" and fields_of(tab, "f") == ["2", "-1", "3"]
  tab.back()
  expect topic(tab) == "All reduced forms"
}

test "a double-click on Compose with f composes the chosen form, in one step" {
  set_time_limit(120s)
  (tab, _) = double_click_in_list("Compose with f")
  expect fields_of(tab, "g") == ["2", "-1", "3"] and text_of(tab, "#product") == "Product (1, 1, 6)"
  tab.back()
  expect topic(tab) == "All reduced forms"
}

test "two seconds after a double-click, a click on the tile that's there places g" {
  set_time_limit(120s)
  (tab, spot) = double_click_in_list("Compare with f")
  wait(2s)
  press_at(tab, spot)
  expect fields_of(tab, "g") == ["2", "-3", "4"] and text_of(tab, "#verdict") == "Equivalent"
}
