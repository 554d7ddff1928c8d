// For a device that asks for less motion, the root and the camera cut from place to place.
import test_tabs { BrowserTab, becomes_true, css, open_blank_tab, wait }

import ./helpers/driving { open }
import ./helpers/reading { is_marked_at, text_of }

with test_tabs

fn open_still() -> BrowserTab {
  tab = open_blank_tab()
  tab.set_reduced_motion(true)
  tab.visit("/")
  tab.set_frame_rate(5)
  tab
}

// Presses a button, and counts the values that an attribute goes through. A cut has just two.
fn places_seen(tab: BrowserTab, button: Str, selector: Str, name: Str) -> Int {
  var seen = Set.of([tab.attribute(css(selector), name)])
  tab.click(button)
  for _ in 0..10 {
    wait(200ms)
    seen.add(tab.attribute(css(selector), name))
  }

  seen.size
}

test "with reduced motion, the root cuts from stop to stop, and its figures change with it" {
  set_time_limit(3m)
  tab = open_still()
  stops = [
    ("(24, −67, 47)", 1.396, 0.1), ("(24, −19, 4)", 0.396, 0.1), ("(4, 19, 24)", -2.375, 0.599),
    ("(4, 3, 2)", -0.375, 0.599), ("(2, −3, 4)", 0.75, 1.199), ("(2, 1, 3)", -0.25, 1.199),
  ]

  var visited: List<Int> = [0]
  for (button, frames) in [("Play", 35), ("Back", 10)] {
    tab.click(button)
    for _ in 0..frames {
      wait(200ms)
      caption = text_of(tab, ".caption")
      at = stops.find_where(stop => stop.0 == caption) else panic("no stop has that caption")
      expect is_marked_at(tab, "f", stops[at].1, stops[at].2)
      expect text_of(tab, "#progress") == "Step {at} of 5"
      if visited.last() != at { visited.push(at) }
    }
  }

  expect visited == [0, 1, 2, 3, 4, 5, 4]
}

test "with reduced motion, a pause just after a cut leaves the root where it is" {
  tab = open_still()
  tab.click("Play")
  expect becomes_true(5s, () => text_of(tab, "#progress") == "Step 2 of 5")
  tab.click("Pause")
  wait(5s)
  expect text_of(tab, "#progress") == "Step 2 of 5" and is_marked_at(tab, "f", -2.375, 0.599)
}

test "the root and the camera follow the setting, even if it changes while the page is open" {
  set_time_limit(3m)
  tab = open()
  for is_reduced in [false, true, false] {
    tab.set_reduced_motion(is_reduced)
    for count in [
      places_seen(tab, "Next", ".marker", "transform"),
      places_seen(tab, "Follow the root", ".domain", "d"),
      places_seen(tab, "Back", ".domain", "d"),
      places_seen(tab, "Whole route", ".domain", "d"),
    ] {
      expect if is_reduced { count == 2 } else { count > 2 }
    }
  }
}
