// What the picture draws: the tiles and their shades, the hops, and the dots of a class.
import test_tabs { BrowserTab, css }

import ./helpers/driving { open }
import ./helpers/reading { scale_of, tick_at, translation }

with test_tabs

const style: [u8] = embed "../views/tiles.css"

// Returns the shade of each drawn tile that has all these corners.
fn shades_at(tab: BrowserTab, corners: [(F64, F64)]) -> List<Int> {
  scale = scale_of(tab)
  places = corners.map(((x, y)) => scale.place(x, y))
  var shades = List<Int>()
  for shade in 0..6 {
    path = tab.attribute(css(".coset-{shade}"), "d") else panic("the shade isn't drawn")
    for outline in path.split('Z') {
      if places.all(place => outline.contains(place)) { shades.push(shade) }
    }
  }

  shades
}

test "a tile of each coset is drawn in its own shade, and so is its image under T⁻²" {
  tab = open()
  (shift, high) = (each(0.0, -2.0), (0.75).sqrt())
  for shade, corners in [
    [(0.5, 0.0), (0.5, high / 3.0), (5.0 / 14.0, high / 7.0)],  // (1 0; 2 1)
    [(0.5, 0.0), (0.5, high / 3.0), (9.0 / 14.0, high / 7.0)],  // (1 −1; 2 −1)
    [(0.0, 0.0), (-0.5, high), (0.5, high)],                    // S
    [(0.0, 0.0), (-0.5, high), (-0.5, high / 3.0)],             // ST
    [(1.0, 0.0), (0.5, high), (1.5, high)],                     // TS
    [(1.0, 0.0), (0.5, high), (0.5, high / 3.0)],               // TST
  ] {
    expect shades_at(tab, corners.map(((x, y)) => (x + shift, y))) == [shade]
  }
}

test "the style sheet gives the six shades six colors" {
  var colors = Set<List<u8>>()
  for shade in 0..6 {
    rest = style.cut_bytes(".coset-{shade} \{ fill: ").1 else panic("the shade has no fill")
    colors.add(rest.cut('}').0)
  }

  expect colors.size == 6
}

test "the picture says so when its tiles are all too thin to draw" {
  tab = open()
  expect not tab.is_visible("Here the tiles are too thin to draw.")
  tab.visit("/?f=1_0_1000000000")
  expect tab.is_visible("Here the tiles are too thin to draw.")
}

test "the tile that is lit is the root's, and the solid edge is the left one" {
  tab = open()
  tab.click(css(".chain li:nth-child(5) button"))
  expect path_starts_at(tab, ".occupied", "1/2") and path_starts_at(tab, ".domain", "−1/2")
  wall = "L{tick_at(tab, "−1/2").to_fixed(1)} "
  expect tab.attribute(css(".included"), "d")?.contains(wall) == true
}

fn path_starts_at(tab: BrowserTab, selector: Str, tick: Str) -> Bool {
  tab.attribute(css(selector), "d")?.starts_with("M{tick_at(tab, tick).to_fixed(1)} ") == true
}

test "each hop is drawn from where the root stood to where it lands" {
  tab = open()
  for hop in 1..=5 {
    path = tab.attribute(css(".route > :nth-child({hop + 1})"), "d") else panic("no such hop")
    expect path.starts_with("M{marker_place(tab)}")
    tab.click(css(".chain li:nth-child({hop + 1}) button"))
    expect path.ends_with(marker_place(tab))
  }
}

test "f's class has faint dots on its route and off it, and its mirror image has none" {
  tab = open()
  dots = tab.attribute(css(".orbit"), "d") else panic("the class isn't drawn")
  for step in 1..=6 {
    tab.click(css(".chain li:nth-child({step}) button"))
    expect dots.contains("M{marker_place(tab)}h0")
  }

  // These are the roots of (24, −13, 2), which is in f's class, and of (2, −1, 3).
  expect dots.contains(scale_of(tab).dot(13.0 / 48.0, (23.0).sqrt() / 48.0))
  expect not dots.contains(scale_of(tab).dot(0.25, (23.0).sqrt() / 4.0))
}

fn marker_place(tab: BrowserTab) -> Text {
  (x, y) = translation(tab, ".marker")
  "{x.to_fixed(1)} {y.to_fixed(1)}"
}
