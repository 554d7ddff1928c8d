// This is the smallest frame, and the longest caption has 37 characters.
const phone = Frame { width: 420.0, height: 280.0 }

type Across = Int where 0 <= it <= 420
type Down = Int where 0 <= it <= 280
type Nudge = Int where -70 <= it <= 70
type Length = Int where 9 <= it <= 37

fn are_apart(one: Area, other: Area) -> Bool {
  max(one.left, other.left) >= min(one.left + one.width, other.left + other.width)
    or max(one.top, other.top) >= min(one.top + one.height, other.top + other.height)
}

test "two roots that are close get discs and captions that are apart" (
  x: Across,
  y: Down,
  dx: Nudge,
  dy: Nudge,
  lengths: (Length, Length),
  is_below: Bool,
) {
  roots = [
    Pixel { x: F64(x), y: F64(y) },
    Pixel { x: F64((x + dx).clamp(0, 420)), y: F64((y + dy).clamp(0, 280)) },
  ]

  discs = discs_for(phone, roots)
  expect (discs[0].x - discs[1].x).hypot(discs[0].y - discs[1].y) > 2.0 * disc_radius
  for at, disc in discs {
    expect disc.y == roots[at].y and (disc.x - roots[at].x).abs() <= 44.0
  }

  var taken = discs.map(disc => area_of_disc(disc))
  for at, length in [lengths.0, lengths.1] {
    area = area_of_caption(phone, discs[at], length, is_below and at == 1, taken)
    expect 0.0 <= area.left <= 420.0 - area.width and 0.0 <= area.top <= 280.0 - area.height
    expect taken.all(other => are_apart(other, area))
    taken.push(area)
  }
}

test "three roots that are close get discs that are apart, and room for a caption" (
  x: Across,
  y: Down,
  nudges: [(Nudge, Nudge); 3],
  length: Length,
) {
  roots = nudges.map(((dx, dy)) => Pixel {
    x: F64((x + dx).clamp(0, 420)),
    y: F64((y + dy).clamp(0, 280)),
  })

  discs = discs_for(phone, roots)
  for at, disc in discs {
    expect discs[..at].all(other => (disc.x - other.x).hypot(disc.y - other.y) > 2.0 * disc_radius)
    expect disc.y == roots[at].y and (disc.x - roots[at].x).abs() <= 76.0
  }

  taken = discs.map(disc => area_of_disc(disc))
  area = area_of_caption(phone, discs[2], length, false, taken)
  expect taken.all(other => are_apart(other, area))
}

test "three discs of one root stand in a row, inside the frame" {
  for (x, columns) in [(200.0, [168.0, 200.0, 232.0]), (0.0, [12.0, 44.0, 76.0])] {
    root = Pixel { x, y: 100.0 }
    expect discs_for(phone, [root, root, root]).map(disc => disc.x) == columns
  }
}

test "a disc that has room stands on its root" {
  roots = [Pixel { x: 0.0, y: 280.0 }, Pixel { x: 0.0, y: 240.0 }, Pixel { x: 40.0, y: 240.0 }]
  for count in 0..=3 { expect discs_for(phone, roots[..count]) == roots[..count] }
}
