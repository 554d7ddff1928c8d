import ../geometry/crowding { Area, area_of_caption, area_of_disc, disc_radius, discs_for, held_in }
import ../geometry/point { Point }
import ../geometry/viewport { Pixel, Viewport }
import ../rules/form { Form }
import ../state/camera
import ../text/notation

// A caption's baseline is this far below the top of its area.
const ascent = 20.0

// Whose root a mark is. The roots of f and g often meet, so their captions go on opposite sides.
pub table Owner | letter: Literal | has_caption_below: Bool {
  f             | "f"             | false
  g             | "g"             | true
  composite     | "F"             | false
  listed_form   | ""              | false
}

// A landmark has no caption, and waits at the picture's edge while its root is out of view.
pub type MarkKind = captioned(Form) | landmark

pub data Mark { owner: Owner, point: Point, kind: MarkKind }

// `bearing` is the way from a disc at the edge to its root, in degrees.
data Placed { owner: Owner, root: Pixel, disc: Pixel, bearing: F64? }
data Caption { owner: Owner, text: Text, area: Area }

// Draw this after the routes. The captions come last of all, so that nothing is drawn over them.
pub view Markers(marks: [Mark]) {
  live shown = marks.filter(mark => mark.kind is :landmark or camera.viewport.shows(mark.point))
  live placed = place(camera.viewport, @shown)

  // These show where the roots are when their discs have moved aside.
  for at, mark in @placed key at {
    if mark.bearing is none {
      <circle class="pin" cx={mark.root.x} cy={mark.root.y} r="3.5"/>
    }
  }
  for at, mark in @placed key at {
    <g
      class="marker form-{mark.owner.letter}"
      transform="translate({mark.root.x.to_fixed(1)} {mark.root.y.to_fixed(1)})"
    >
      <g transform="translate({(mark.disc.x - mark.root.x).to_fixed(1)} 0)">
        if mark.bearing is some(degrees) {
          <path class="arrow" transform="rotate({degrees.to_fixed(0)})" d="M14 -6L23 0L14 6z"/>
        } else {
          <circle class="halo" r="17"/>
        }
        <circle class="disc" r={disc_radius}/>
        <text class="letter" y="4">{mark.owner.letter}</text>
      </g>
    </g>
  }
  for at, caption in captions(camera.viewport, @shown, @placed) key at {
    <text
      class="caption outlined form-{caption.owner.letter}"
      x={caption.area.left}
      y={caption.area.top + ascent}
    >
      {caption.text}
    </text>
  }
}

fn place(viewport: Viewport, marks: [Mark]) -> List<Placed> {
  var placed = marks.map(mark => alone(viewport, mark))
  for at, disc in discs_for(viewport.frame, placed.map(mark => mark.root)) {
    placed[at].disc = disc
  }

  placed
}

fn alone(viewport: Viewport, mark: Mark) -> Placed {
  pixel = viewport.pixel(mark.point)
  root = if mark.kind is :landmark { held_in(viewport.frame, pixel) } else { pixel }
  degrees = (pixel.y - root.y).atan2(pixel.x - root.x).to_degrees()
  Placed {
    owner: mark.owner,
    root,
    disc: root,
    bearing: if root == pixel { none } else { degrees },
  }
}

fn captions(viewport: Viewport, marks: [Mark], placed: [Placed]) -> List<Caption> {
  var taken = placed.map(mark => area_of_disc(mark.disc))
  var found = List<Caption>()
  for at, mark in marks {
    :captioned(form) = mark.kind else continue
    (text, is_below) = (notation.triple(form), mark.owner.has_caption_below)
    area = area_of_caption(viewport.frame, placed[at].disc, text.char_count(), is_below, taken)
    taken.push(area)
    found.push(Caption { owner: mark.owner, text, area })
  }

  found
}
