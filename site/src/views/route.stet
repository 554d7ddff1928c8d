import ../geometry/geodesic { path_through }
import ../geometry/point { root_of }
import ../geometry/tiling { Tile }
import ../rules/composition { Composition }
import ../rules/reduction { Reduction }
import ../state/camera
import ../state/playback
import ./markers { Mark, Markers, Owner }

// The hops of each form's root, with the root itself wherever it has got to.
pub view Routes(f: Reduction?, g: Reduction? = none) {
  live marks = [f.map(it => mark_of(:f, it)), g.map(it => mark_of(:g, it))].filter_map(it => it)

  if f is some(reduction) { <Route owner={:f} reduction={reduction}/> }
  if g is some(reduction) { <Route owner={:g} reduction={reduction}/> }
  <Markers marks={@marks}/>
}

// The hops of a composite's root, among the roots of the two forms that made it.
pub view CompositeRoute(made: Composition) {
  live marks = [
    Mark { owner: :f, point: root_of(made.f), kind: :landmark },
    Mark { owner: :g, point: root_of(made.g), kind: :landmark },
    mark_of(:composite, made.reduction),
  ]

  <Route owner={:composite} reduction={made.reduction}/>
  <Markers marks={@marks}/>
}

view Route(owner: Owner, reduction: Reduction) {
  live stops = reduction.steps.map(step => root_of(step.form))
  live index = playback.step_in(reduction)
  live current = reduction.steps[@index]

  // The moves that are left name the tile exactly, even for a root that's on an edge.
  live tile = Tile(@current.matrix.inverse().times(reduction.end().matrix))

  <g class="route form-{owner.letter}">
    if @tile != Tile.standard() {
      <path class="occupied" d={@tile.outline(camera.viewport)}/>
    }
    for at in 1..@stops.size {
      <path
        class="hop"
        class.done={at <= @index}
        d={path_through(camera.viewport, @stops[at - 1..at + 1])}
      />
    }
    for at, stop in @stops key at {
      if not camera.viewport.shows(stop) { continue }
      pixel = camera.viewport.pixel(stop)
      <circle class="stop" cx={pixel.x} cy={pixel.y} r="3.5"/>
    }
  </g>
}

fn mark_of(owner: Owner, reduction: Reduction) -> Mark {
  step = reduction.steps[playback.step_in(reduction)]
  Mark { owner, point: playback.root_now(reduction), kind: :captioned(step.form) }
}
