// The backdrop of the picture.
import ../geometry/geodesic { path_through }
import ../geometry/point { Point }
import ../geometry/tiling { Tile, left_corner, point_i, right_corner }
import ../geometry/viewport { Viewport }
import ../text/notation

// There are hundreds of tiles, so all those of one color are a single path.
pub view Tiles(viewport: Viewport, tiles: [Tile]) {
  <rect class="mist" width={viewport.frame.width} height={viewport.frame.height}/>
  for coset in 0..6 {
    outlines = tiles.filter(tile => tile.coset() == coset).map(tile => tile.outline(viewport))
    <path class="tiles coset-{coset}" d={outlines.join("")}/>
  }
}

// The standard tile. Only the left half of its boundary, where b ≥ 0, belongs to it.
pub view Domain(viewport: Viewport) {
  y = max(2.0, viewport.eye.y)

  <path class="domain" d={Tile.standard().outline(viewport)}/>
  <path
    class="edge included"
    d={path_through(viewport, [point_i, left_corner, Point { x: -0.5, y }])}
  />
  <path
    class="edge excluded"
    d={path_through(viewport, [point_i, right_corner, Point { x: 0.5, y }])}
  />
}

pub view Axis(viewport: Viewport, tiles: [Tile]) {
  <g class="axis" transform="translate(0 {viewport.frame.height})">
    <line x2={viewport.frame.width}/>
    if tiles.is_empty() {
      <text x={viewport.frame.width / 2.0} y="21">"Here the tiles are too thin to draw."</text>
    }
    for tick in ticks(viewport, tiles) {
      <line x1={tick.x} x2={tick.x} y2="5"/>
      <text x={tick.x} y="21">{tick.label}</text>
    }
  </g>
}

data Tick { key label: Text, x: F64 }

fn Tick.half_width(self) -> F64 { 16.0 + 4.0 * F64(@label.char_count()) }

// Labels the simplest cusps that there's room for.
fn ticks(viewport: Viewport, tiles: [Tile]) -> List<Tick> {
  var chosen = List<Tick>()
  for tile in tiles.sorted_by(tile => (tile.matrix.r, tile.matrix.p.abs())) {
    cusp = tile.cusp() else continue

    // The tiles at p/r fan out over a width of about 1/r², and a small fan isn't worth a label.
    if viewport.scale() / F64(tile.matrix.r).powi(2) < 24.0 and tile.matrix.r > 1 { break }
    tick = Tick {
      label: notation.fraction(tile.matrix.p, tile.matrix.r),
      x: viewport.pixel(cusp).x,
    }

    room = tick.half_width()
    is_clear = chosen.all(other => (other.x - tick.x).abs() > room + other.half_width())
    if is_clear and room < tick.x < viewport.frame.width - room { chosen.push(tick) }
  }

  chosen.sort_with((one, other) => one.x < other.x)
  chosen
}
