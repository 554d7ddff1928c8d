import ../geometry/geodesic { path_through }
import ../geometry/point { Point, root_of }
import ../geometry/tiling { Tile }
import ../rules/reduction { Reduction }
import ../state/camera
import ../state/playback
import ../text/notation
import ./plane { axis_height }

// This is about the width of a digit in a caption.
const character_width = 9.0

// A caption takes about this much room above its baseline, and below it.
const ascent = 20.0
const descent = 8.0

// The hops of a form's root, with the root itself wherever it has got to.
pub view Route(name: Literal, reduction: Reduction) {
  live stops = reduction.steps.map(step => root_of(step.form))
  live index = min(playback.step, reduction.move_count())
  live current = reduction.steps[@index]

  // The moves that are left name the tile exactly, even for a root that's on an edge.
  live tile = Tile(@current.matrix.inverse().times(reduction.end().matrix))

  <g class="route form-{name}">
    if @tile != Tile.standard() {
      <path class="occupied" d={@tile.outline(camera.viewport)}/>
    }
    for at in 1..@stops.size {
      <path
        class="hop"
        class.done={at <= @index}
        d={path_through(camera.viewport, @stops[at - 1..at + 1])}
      />
    }
    for at, stop in @stops key at {
      if not camera.viewport.shows(stop) { continue }
      pixel = camera.viewport.pixel(stop)
      <circle class="stop" cx={pixel.x} cy={pixel.y} r="3.5"/>
    }
    <Marker
      name={name}
      point={playback.root_now(reduction)}
      caption={notation.triple(@current.form)}
    />
  </g>
}

// A root, with a caption that slides to stay in the picture.
pub view Marker(name: Literal, point: Point, caption: Str) {
  live pixel = camera.viewport.pixel(point)
  live room = camera.viewport.frame.width - @pixel.x
  live caption_x = min(14.0, @room - character_width * F64(caption.char_count() + 1))
  live floor = camera.viewport.frame.height + axis_height - descent
  live caption_y =
    min(max(if name == "g" { 29.0 } else { -19.0 }, ascent - @pixel.y), @floor - @pixel.y)

  if camera.viewport.shows(point) {
    <g
      class="marker form-{name}"
      transform="translate({@pixel.x.to_fixed(1)} {@pixel.y.to_fixed(1)})"
    >
      <circle class="halo" r="17"/>
      <circle class="disc" r="11"/>
      <text class="letter" y="4">{name}</text>
      <text class="caption outlined" x={@caption_x} y={@caption_y}>{caption}</text>
    </g>
  }
}
