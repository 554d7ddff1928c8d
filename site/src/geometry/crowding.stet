// Places the roots' discs and captions so that none hides another. There are three roots at most,
// and with three, only one has a caption.
import ./viewport { Frame, Pixel }

pub const disc_radius = 12.0

// Two discs' centers are at least this far apart, which lets the roots show between them.
const disc_spacing = 32.0

// This is about the width of a digit in a caption.
const character_width = 9.0
const caption_height = 28.0

// A caption would begin this far to the right of its disc's center, and this far above or below it.
const caption_offset = 14.0

pub data Area { left: F64, top: F64, width: F64, height: F64 }

fn Area.overlaps(self, other: Area) -> Bool {
  @left < other.left + other.width
    and other.left < @left + @width
    and @top < other.top + other.height
    and other.top < @top + @height
}

// Returns the nearest place where a disc shows in full, with room for an arrow beside it.
pub fn held_in(frame: Frame, root: Pixel) -> Pixel {
  margin = 2.0 * disc_radius
  Pixel { x: root.x.clamp(margin, frame.width - margin), y: max(root.y, margin) }
}

// Returns the center of each root's disc. That's the root, unless some have to stand side by side.
pub fn discs_for(frame: Frame, roots: [Pixel]) -> List<Pixel> {
  (one, other) = close_pair(roots, disc_spacing) else return roots
  var discs: List<Pixel> = roots
  (discs[one], discs[other]) = side_by_side(frame, roots[one], roots[other])

  // One of the two may have moved onto a third.
  if close_pair(discs, disc_spacing - 1.0) is none { discs } else { in_a_row(frame, roots) }
}

fn close_pair(centers: [Pixel], distance: F64) -> (Int, Int)? {
  for later, center in centers {
    for earlier, other in centers[..later] {
      if (center.x - other.x).hypot(center.y - other.y) < distance { return (earlier, later) }
    }
  }

  none
}

fn side_by_side(frame: Frame, first: Pixel, second: Pixel) -> (Pixel, Pixel) {
  (run, rise) = (second.x - first.x, second.y - first.y)
  reach = (disc_spacing * disc_spacing - rise * rise).sqrt() / 2.0
  margin = reach + disc_radius
  middle = (first.x + run / 2.0).clamp(margin, frame.width - margin)
  aside = if run < 0.0 { -reach } else { reach }
  (Pixel { x: middle - aside, y: first.y }, Pixel { x: middle + aside, y: second.y })
}

// Gives each of three discs a column of its own, in the order of their roots.
fn in_a_row(frame: Frame, roots: [Pixel]) -> List<Pixel> {
  margin = disc_spacing + disc_radius
  middle = (roots.sum(root => root.x) / 3.0).clamp(margin, frame.width - margin)
  columns = [0, 1, 2].sorted_by(at => roots[at].x)
  var discs: List<Pixel> = roots
  for column, at in columns { discs[at].x = middle + F64(column - 1) * disc_spacing }
  discs
}

pub fn area_of_disc(center: Pixel) -> Area {
  side = 2.0 * disc_radius
  Area { left: center.x - disc_radius, top: center.y - disc_radius, width: side, height: side }
}

// Returns the free area that's nearest to a caption's usual one. It's in the frame, so it's above
// the axis and its labels.
pub fn area_of_caption(
  frame: Frame,
  disc: Pixel,
  length: Int,
  is_below: Bool,
  taken: [Area],
) -> Area {
  width = character_width * F64(length + 1)
  left = min(disc.x + caption_offset, frame.width - width)
  usual = if is_below { disc.y + caption_offset } else { disc.y - caption_offset - caption_height }

  var tops: List<F64> = [usual]
  for other in taken {
    tops += [other.top - caption_height - 1.0, other.top + other.height + 1.0]
  }

  // Three discs, or two and a caption, rule out 170 pixels of height at most. A frame has 280.
  tops
      .map(top => top.clamp(0.0, frame.height - caption_height))
      .map(top => Area { left, top, width, height: caption_height })
      .filter(area => not taken.any(other => other.overlaps(area)))
      .min_by(area => (area.top - usual).abs())
    else panic("a caption always has room")
}
