// Where the picture looks: its zoom, and the framings that it chooses or is given.
import test_tabs { BrowserTab, css, wait }

import ./helpers/driving { enter, open }
import ./helpers/reading { is_marked_at, scale_of, text_of, translation }

with test_tabs

test "the buttons zoom, and the root keeps its place on the axis" {
  tab = open()
  unit = scale_of(tab).unit
  tab.click("Zoom out")
  expect scale_of(tab).unit.is_near(unit / 2.0, 0.01)
  expect is_marked_at(tab, "f", 1.396, 0.1)
  tab.click("Whole route")
  wait(2s)
  expect scale_of(tab).unit.is_near(unit, 0.01)
}

test "a root that is too deep to see is followed, and stays in the middle" {
  tab = open()
  tab.click("A deep dive")
  wait(3s)
  expect tab.attribute("Follow the root", "aria-pressed") == "true"
  tab.click("Play")
  for _ in 0..6 {
    wait(1s)
    expect translation(tab, ".marker") == (450.0, 258.5)
  }
}

test "the most extreme forms can be followed home" {
  set_time_limit(120s)
  tab = open()
  most = 1_000_000_000
  (a, b, c) = each((most, 1 - 2 * most, most), (most, 0, 1), (1, 63_245, most), (most, 63_245, 1))
  enter(tab, "f", a, b, c)
  tab.click("Follow the root")
  tab.click("Play")
  wait(20s)
  expect tab.is_visible("Replay") and tab.count(css(".marker")) == 1
}

test "zooming by hand lets go of a chosen framing, which can be chosen again" {
  tab = open()
  for framing in ["Whole route", "Follow the root", "Whole route"] {
    tab.click(framing)
    expect tab.attribute(framing, "aria-pressed") == "true"
    tab.click("Zoom in")
    expect tab.attribute(framing, "aria-pressed") == "false"
  }
}

test "with the whole route in view, the root doesn't leave the picture during a long shift" {
  tab = open("/?f=1_-20_122")
  tab.click("Next")
  for _ in 0..8 {
    wait(200ms)
    expect tab.count(css(".marker")) == 1
  }

  expect text_of(tab, ".caption") == "(1, 0, 22)"
}

// Counts the stops of the routes, and the dots of a list.
fn roots_drawn(tab: BrowserTab) -> Int {
  if tab.count(css("#roots")) == 0 { return tab.count(css(".stop")) }
  dots = tab.attribute(css("#roots"), "d") else panic("the roots have no path")
  dots.bytes.count(byte => byte == 'M')
}

test "in each topic, Show all shows every root, wherever the camera was" {
  set_time_limit(120s)
  (query, roots) = each(
    ("f=24_-67_47", 6),
    ("f=164376_-144259_31651", 13),
    ("topic=compare&f=1_-20_122&g=1_0_1000000000", 3),
    ("topic=census&d=-163", 1),
    ("topic=census&d=-576", 18),
    ("topic=census&d=-10000000", 2184),
  )

  tab = open("/?{query}")
  for zooms in [0, 4] {
    for _ in 0..zooms { tab.click("Zoom in") }
    tab.click("Show all")
    wait(4s)
    expect roots_drawn(tab) == roots
  }
}
