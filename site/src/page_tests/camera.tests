import test_tabs { BrowserTab, css, wait }

import ./helpers/driving { click_tile, enter, open }
import ./helpers/reading { is_marked_at, scale_of, text_of, tick_at, translation }

with test_tabs

test "the buttons zoom, and the root keeps its place on the axis" {
  tab = open()
  unit = scale_of(tab).unit
  tab.click("Zoom out")
  expect scale_of(tab).unit.is_near(unit / 2.0, 0.01)
  expect is_marked_at(tab, "f", 1.396, 0.1)
  tab.click("Whole route")
  wait(2s)
  expect scale_of(tab).unit.is_near(unit, 0.01)
}

test "a root that is too deep to see is followed, and stays in the middle" {
  tab = open()
  tab.click("A deep dive")
  wait(3s)
  expect tab.attribute("Follow the root", "aria-pressed") == "true"
  tab.click("Play")
  for _ in 0..6 {
    wait(1s)
    expect translation(tab, ".marker") == (450.0, 258.5)
  }
}

test "the most extreme forms can be followed home" {
  set_time_limit(120s)
  tab = open()
  most = 1_000_000_000
  (a, b, c) = each((most, 1 - 2 * most, most), (most, 0, 1), (1, 63_245, most), (most, 63_245, 1))
  enter(tab, "f", a, b, c)
  tab.click("Follow the root")
  tab.click("Play")
  wait(20s)
  expect tab.is_visible("Replay") and tab.count(css(".marker")) == 1
}

test "a drag slides the picture, and stops when it's let go" {
  tab = open()
  before = tick_at(tab, "0")
  tab.point_at(css("#plane"), 300, 100)
  tab.pointer_down()
  tab.point_at(css("#plane"), 200, 100)
  tab.pointer_up()
  tab.point_at(css("#plane"), 100, 100)
  expect tick_at(tab, "0").is_near(before - 100.0, 1.0)
  expect tab.value("a of f") == "24"
}

test "a click on a tile starts from the form that it offered, and the axis offers none" {
  tab = open()
  tab.point_at(css("#plane"), 300, 435)
  expect tab.count(css("#offer")) == 0

  // The reduced root has a real part of −1/4, so the one in this tile has −5/4.
  tab.point_at(css("#plane"), tick_at(tab, "−1"), 100)
  expect text_of(tab, "#offer") == "Click for (2, 5, 6)"
  dot = tab.attribute(css(".offered-root"), "d") else panic("the offer has no root")
  expect tab.attribute(css(".orbit"), "d")?.contains(dot) == true
  click_tile(tab, tick_at(tab, "−1"), 100)
  expect text_of(tab, ".chain .triple") == "(2, 5, 6) (2, 1, 3)"
}

test "the picture says so when its tiles are all too thin to draw" {
  tab = open()
  expect not tab.is_visible("Here the tiles are too thin to draw.")
  tab.visit("/?f=1_0_1000000000")
  expect tab.is_visible("Here the tiles are too thin to draw.")
}

test "the tile that is lit is the root's, and the solid edge is the left one" {
  tab = open()
  tab.click(css(".chain li:nth-child(5) button"))
  expect path_starts_at(tab, ".occupied", "1/2") and path_starts_at(tab, ".domain", "−1/2")
  wall = "L{tick_at(tab, "−1/2").to_fixed(1)} "
  expect tab.attribute(css(".included"), "d")?.contains(wall) == true
}

fn path_starts_at(tab: BrowserTab, selector: Str, tick: Str) -> Bool {
  tab.attribute(css(selector), "d")?.starts_with("M{tick_at(tab, tick).to_fixed(1)} ") == true
}

test "each hop is drawn from where the root stood to where it lands" {
  tab = open()
  for hop in 1..=5 {
    path = tab.attribute(css(".route > :nth-child({hop + 1})"), "d") else panic("no such hop")
    expect path.starts_with("M{marker_place(tab)}")
    tab.click(css(".chain li:nth-child({hop + 1}) button"))
    expect path.ends_with(marker_place(tab))
  }
}

test "f's class has faint dots on its route and off it, and its mirror image has none" {
  tab = open()
  dots = tab.attribute(css(".orbit"), "d") else panic("the class isn't drawn")
  for step in 1..=6 {
    tab.click(css(".chain li:nth-child({step}) button"))
    expect dots.contains("M{marker_place(tab)}h0")
  }

  // These are the roots of (24, −13, 2), which is in f's class, and of (2, −1, 3).
  expect dots.contains(scale_of(tab).dot(13.0 / 48.0, (23.0).sqrt() / 48.0))
  expect not dots.contains(scale_of(tab).dot(0.25, (23.0).sqrt() / 4.0))
}

fn marker_place(tab: BrowserTab) -> Text {
  (x, y) = translation(tab, ".marker")
  "{x.to_fixed(1)} {y.to_fixed(1)}"
}

test "zooming by hand lets go of a chosen framing, which can be chosen again" {
  tab = open()
  for framing in ["Whole route", "Follow the root", "Whole route"] {
    tab.click(framing)
    expect tab.attribute(framing, "aria-pressed") == "true"
    tab.click("Zoom in")
    expect tab.attribute(framing, "aria-pressed") == "false"
  }
}

test "with the whole route in view, the root doesn't leave the picture during a long shift" {
  tab = open("/?f=1_-20_122")
  tab.click("Next")
  for _ in 0..8 {
    wait(200ms)
    expect tab.count(css(".marker")) == 1
  }

  expect text_of(tab, ".caption") == "(1, 0, 22)"
}

// Counts the stops of the routes, and the dots of a list.
fn roots_drawn(tab: BrowserTab) -> Int {
  if tab.count(css("#roots")) == 0 { return tab.count(css(".stop")) }
  dots = tab.attribute(css("#roots"), "d") else panic("the roots have no path")
  dots.bytes.count(byte => byte == 'M')
}

test "in each topic, Show all shows every root, wherever the camera was" {
  set_time_limit(120s)
  (query, roots) = each(
    ("f=24_-67_47", 6),
    ("f=164376_-144259_31651", 13),
    ("topic=compare&f=1_-20_122&g=1_0_1000000000", 3),
    ("topic=census&d=-163", 1),
    ("topic=census&d=-576", 18),
    ("topic=census&d=-10000000", 2184),
  )

  tab = open("/?{query}")
  for zooms in [0, 4] {
    for _ in 0..zooms { tab.click("Zoom in") }
    tab.click("Show all")
    wait(4s)
    expect roots_drawn(tab) == roots
  }
}
