import ../rules/form { Outer }
import ../rules/reduction { reduce }
import ../rules/samples { form_of, thin_form }
import ./point { root_of }
import ./viewport { Frame }

const frame = Frame { width: 200.0, height: 100.0 }

test "a root lies in the tile of the matrix that reduces its form" {
  start = form_of(24, -67, 47)
  expect tile_at(root_of(start)) == Tile(reduce(start).end().matrix)
  expect tile_at(root_of(form_of(2, 1, 3))) == Tile.standard()
}

test "tiles that share an edge differ in color" {
  for tile in visible_tiles(frame.showing([])) {
    expect tile.coset() != Tile(tile.matrix.times(Matrix.flip())).coset()
    expect tile.coset() != Tile(tile.matrix.times(Matrix.shift(1))).coset()
  }
}

test "close to any root, no thick tile is missing, and there are never many" (
  a: Outer,
  c: Outer,
  x: u8,
  y: u8,
) {
  root = root_of(thin_form(a, c, true))
  viewport = Viewport { frame, eye: Point { x: root.x, y: 3.0 * root.y } }
  tiles = visible_tiles(viewport)
  expect tiles.size < 1000

  // A tile is one unit wide in its own coordinates, so this ratio is its thickness at the sample.
  sample = viewport.point(Pixel { x: F64(x) * 0.78, y: F64(y) * 0.38 })
  tile = tile_at(sample)
  thickness = sample.y / sample.moved_by(tile.matrix.inverse()).y
  expect tiles.has(tile) or thickness * viewport.scale() < 2.0
}
