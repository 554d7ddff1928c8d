// Compose's two buttons are for clicking again and again, so they have to stay where they are.
import test_tabs { BoundingBox, BrowserTab, css, wait }

import ./helpers/driving { aim_at, open_sized, press_at }
import ./helpers/reading { fields_of }

with test_tabs

test "ten clicks on one spot walk through the powers" {
  set_time_limit(3m)
  (width, height) = each((1280, 800), (390, 750))
  tab = open_sized(width, height, "topic=compose&f=2_1_1247994&g=2_1_1247994")
  (spot, gap) = (aim_at(tab, "Use product as f"), each(0ms, 150ms, 700ms))
  for power in ["64 -7 39000", "1345 -1017 2048"] {
    for _ in 0..5 {
      press_at(tab, spot)
      wait(gap)
      expect fields_of(tab, "g") == ["2", "1", "1247994"]
    }

    expect fields_of(tab, "f").join(" ") == power
  }
}

// Between them, these take each of a form's layouts, with and without a warning.
const forms: List<Text> = ["2_1_3", "1776_1771_1810", "2_1_1247994", "1_5_1", "7"]

fn places(tab: BrowserTab) -> List<BoundingBox> {
  [tab.bounding_box("Use product as f"), tab.bounding_box("Inverse of f")]
}

test "both buttons are in the same place, whatever f and g are" {
  set_time_limit(3m)
  tab = open_sized(each(320, 390, 700, 1280), 750, "topic=compose")
  usual = places(tab)
  for form in forms {
    for pair in ["f={form}", "g={form}", "f={form}&g={form}"] {
      tab.visit("/?topic=compose&{pair}")
      expect places(tab) == usual
    }
  }
}

test "on a page that has been scrolled, they stay put too, and every click or tap counts" {
  set_time_limit(3m)
  (width, is_touch) = each((320, true), (1280, false))
  tab = open_sized(width, 600, "topic=compose&f=32_-7_78000&g=2_1_1247994")
  tab.scroll_by(css("html"), 0, tab.bounding_box("Inverse of f").y - 10.0)
  usual = places(tab)
  for button in ["Inverse of f", "Use product as f", "Inverse of f", "Use product as f"] {
    press_at(tab, aim_at(tab, button), is_touch: is_touch)
    expect places(tab) == usual
  }

  expect fields_of(tab, "f") == ["1", "1", "2495988"]
  tab.visit("/?topic=compose&f=2_1_1247994&g=2_1_1247994")
  spot = aim_at(tab, "Use product as f")
  for _ in 0..5 { press_at(tab, spot, is_touch: is_touch) }
  expect fields_of(tab, "f") == ["64", "-7", "39000"]
}
