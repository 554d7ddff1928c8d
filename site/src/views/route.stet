import ../geometry/geodesic { path_through }
import ../geometry/point { root_of }
import ../rules/reduction { Reduction }
import ../state/camera

// The hops of a form's root.
pub view Route(name: Literal, reduction: Reduction) {
  live stops = reduction.steps.map(step => root_of(step.form))

  <g class="route form-{name}">
    for at in 1..@stops.size {
      <path class="hop" d={path_through(camera.viewport, @stops[at - 1..at + 1])}/>
    }
    for at, stop in @stops key at {
      if not camera.viewport.shows(stop) { continue }
      pixel = camera.viewport.pixel(stop)
      <circle class="stop" cx={pixel.x} cy={pixel.y} r="3.5"/>
    }
  </g>
}
