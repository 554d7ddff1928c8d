// Where the picture is looking.
import ../geometry/point { Point, root_of }
import ../geometry/viewport { Frame, Viewport }
import ./motion
import ./playback
import ./study

pub type Framing = whole | close_up | by_hand(Point)

// A root that's closer to the axis than this can't be seen in its tile.
const least_clearance_pixels = 2.0

// A close-up is this many times as high as the root.
const close_up_height = 2.6

var window_width = Window.size().0
var chosen: Framing? = none

// A glide runs from `departure` to wherever the camera is wanted now.
var departure = Point { x: 0.0, y: 1.0 }
var glided = 1.0

task watch_window {
  loop {
    await Window.wait_for(["resize"])
    @window_width = Window.size().0
  }
}

// A phone gets a picture of fewer units, so that its labels stay large enough to read.
live frame = if @window_width <= 640 {
  Frame { width: 420.0, height: 300.0 }
} else {
  Frame { width: 900.0, height: 420.0 }
}

live roots = study.on_stage.flat_map(reduction => reduction.steps).map(step => root_of(step.form))
live overview = @frame.showing(@roots)

live is_deep =
  study.topic is :reduce and @roots.any(root => root.y * @overview.scale() < least_clearance_pixels)

pub live framing = @chosen else (if @is_deep { Framing.close_up } else { Framing.whole })

live wanted = match (@framing, study.first) {
  (:by_hand(eye), _) => eye
  (:close_up, some(reduction)) => above(playback.root_now(reduction))
  else => @overview.eye
}

pub live viewport = Viewport {
  frame: @frame,
  eye: if @glided < 1.0 { @departure.toward(@wanted, motion.eased(@glided)) } else { @wanted },
}

fn above(root: Point) -> Point { Point { x: root.x, y: close_up_height * root.y } }

// Call this just before a change that moves the camera, so that it goes there smoothly.
pub action glide() {
  restart if running

  (@departure, @glided) = (@viewport.eye, 0.0)
  var last_frame = await Window.next_frame()
  while @glided < 1.0 {
    now = await Window.next_frame()
    seconds = 0.45 + 0.1 * @departure.hyperbolic_distance(@wanted)
    @glided += motion.seconds_between(last_frame, now) / seconds
    last_frame = now
  }
}

// With none, the camera chooses for itself.
pub fn choose(next: Framing?) {
  glide()
  @chosen = next
}

// The arguments are those of `Viewport.moved`.
pub fn move_by_hand(x: F64, dx: F64, factor: F64) {
  (@chosen, @glided) = (some(Framing.by_hand(@viewport.moved(x, dx, factor).eye)), 1.0)
}
