import ../geometry/crowding { Area, area_of_caption, area_of_disc, disc_radius, discs_for }
import ../geometry/point { Point }
import ../geometry/viewport { Pixel, Viewport }
import ../rules/form { Form }
import ../state/camera
import ../text/notation

// A caption's baseline is this far below the top of its area.
const ascent = 20.0

// A root, with the letter and the form that label it.
pub data Mark { name: Literal, point: Point, form: Form }

data Placed { name: Literal, root: Pixel, disc: Pixel, caption: Text, area: Area }

// Draw this after the routes. The captions come last of all, so that nothing is drawn over them.
pub view Markers(marks: [Mark]) {
  live placed = place(camera.viewport, marks.filter(mark => camera.viewport.shows(mark.point)))

  for at, mark in @placed key at {
    <g
      class="marker form-{mark.name}"
      transform="translate({mark.root.x.to_fixed(1)} {mark.root.y.to_fixed(1)})"
    >
      // This shows where the root is when its disc has moved aside.
      <circle class="pin" r="3.5"/>
      <g transform="translate({(mark.disc.x - mark.root.x).to_fixed(1)} 0)">
        <circle class="halo" r="17"/>
        <circle class="disc" r={disc_radius}/>
        <text class="letter" y="4">{mark.name}</text>
      </g>
    </g>
  }
  for at, mark in @placed key at {
    <text class="caption outlined form-{mark.name}" x={mark.area.left} y={mark.area.top + ascent}>
      {mark.caption}
    </text>
  }
}

fn place(viewport: Viewport, marks: [Mark]) -> List<Placed> {
  roots = marks.map(mark => viewport.pixel(mark.point))
  discs = discs_for(viewport.frame, roots)
  var taken = discs.map(disc => area_of_disc(disc))
  var placed = List<Placed>()
  for at, mark in marks {
    caption = notation.triple(mark.form)
    area = area_of_caption(viewport.frame, discs[at], caption.char_count(), mark.name == "g", taken)
    taken.push(area)
    placed.push(Placed { name: mark.name, root: roots[at], disc: discs[at], caption, area })
  }

  placed
}
