import ../geometry/tiling { visible_tiles }
import ../state/camera
import ./tiles { Axis, Domain, Tiles }

const axis_height = 30.0

// The tiled half-plane, with its children drawn on top.
pub view Plane(label: Str, children: view()) {
  live viewport = camera.viewport
  live tiles = visible_tiles(@viewport)

  <div class="plane dark">
    <svg
      id="plane"
      class="math"
      viewBox="0 0 {@viewport.frame.width} {@viewport.frame.height + axis_height}"
      role="img"
      aria-label={label}
    >
      <Tiles viewport={@viewport} tiles={@tiles}/>
      <Domain viewport={@viewport}/>
      <Axis viewport={@viewport} tiles={@tiles}/>
      children()
    </svg>
  </div>
}
