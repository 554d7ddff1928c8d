import test_tabs { BrowserTab, css }

import ./helpers/driving { open }
import ./helpers/reading { scale_of }

const style: [u8] = embed "../views/tiles.css"

// Returns the shade of each drawn tile that has all these corners.
fn shades_at(tab: BrowserTab, corners: [(F64, F64)]) -> List<Int> {
  scale = scale_of(tab)
  places = corners.map(((x, y)) => scale.place(x, y))
  var shades = List<Int>()
  for shade in 0..6 {
    path = tab.attribute(css(".coset-{shade}"), "d") else panic("the shade isn't drawn")
    for outline in path.split('Z') {
      if places.all(place => outline.contains(place)) { shades.push(shade) }
    }
  }

  shades
}

test "a tile of each coset is drawn in its own shade, and so is its image under T⁻²"
    with test_tabs {
  tab = open()
  (shift, high) = (each(0.0, -2.0), (0.75).sqrt())
  for shade, corners in [
    [(0.5, 0.0), (0.5, high / 3.0), (5.0 / 14.0, high / 7.0)],  // (1 0; 2 1)
    [(0.5, 0.0), (0.5, high / 3.0), (9.0 / 14.0, high / 7.0)],  // (1 −1; 2 −1)
    [(0.0, 0.0), (-0.5, high), (0.5, high)],                    // S
    [(0.0, 0.0), (-0.5, high), (-0.5, high / 3.0)],             // ST
    [(1.0, 0.0), (0.5, high), (1.5, high)],                     // TS
    [(1.0, 0.0), (0.5, high), (0.5, high / 3.0)],               // TST
  ] {
    expect shades_at(tab, corners.map(((x, y)) => (x + shift, y))) == [shade]
  }
}

test "the style sheet gives the six shades six colors" {
  var colors = Set<List<u8>>()
  for shade in 0..6 {
    rest = style.cut_bytes(".coset-{shade} \{ fill: ").1 else panic("the shade has no fill")
    colors.add(rest.cut('}').0)
  }

  expect colors.size == 6
}
