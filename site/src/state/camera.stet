// Where the picture is looking.
import ../geometry/point { Point, root_of }
import ../geometry/route { landmarks }
import ../geometry/viewport { Frame, Viewport }
import ../text/topic { Topic }
import ./census
import ./motion
import ./playback
import ./study

pub type Framing = whole | close_up | by_hand(Point)

// A root that's closer to the axis than this can't be seen in its tile.
const least_clearance_pixels = 2.0

// A close-up is this many times as high as the root.
const close_up_height = 2.6

var window_width = Window.size().0
var chosen: Framing? = none

// A glide runs from `departure` to wherever the camera is wanted now.
var departure = Point { x: 0.0, y: 1.0 }
var glided = 1.0

task watch_window {
  loop {
    await Window.wait_for(["resize"])
    @window_width = Window.size().0
  }
}

live frame = frame_for(@window_width <= 640, study.topic)
live sights = if study.topic is :census { listed_roots() } else { landmarks_of_routes() }
live overview = @frame.showing(@sights + composed_roots())

live is_deep = study.topic is :reduce | :compose
  and @sights.any(sight => sight.y * @overview.scale() < least_clearance_pixels)

pub live framing = @chosen else (if @is_deep { Framing.close_up } else { Framing.whole })

live wanted = match (@framing, study.followed) {
  (:by_hand(eye), _) => eye
  (:close_up, some(reduction)) => above(playback.root_now(reduction))
  else => @overview.eye
}

pub live viewport = Viewport {
  frame: @frame,
  eye: if @glided < 1.0 { @departure.toward(@wanted, motion.eased(@glided)) } else { @wanted },
}

// A phone gets a picture of fewer units, so that its labels stay large enough to read.
table frame_for(is_phone: Bool, topic: Topic) -> Frame {
  false | :census => Frame { width: 420.0, height: 580.0 }
  false | _       => Frame { width: 900.0, height: 420.0 }
  true  | :census => Frame { width: 420.0, height: 420.0 }
  true  | _       => Frame { width: 420.0, height: 280.0 }
}

fn landmarks_of_routes() -> List<Point> {
  study.on_stage.flat_map(reduction => landmarks(reduction))
}

fn composed_roots() -> List<Point> {
  if study.topic is not :compose { return [] }
  made = study.composition else return []
  [root_of(made.f), root_of(made.g)]
}

// In a long list a few roots are far above the rest, and showing those would hide all the others.
// So they're left out until someone asks for the whole list, or picks one.
fn listed_roots() -> List<Point> {
  (shows_all, picked) = (census.forms.size <= 10 or @chosen is some(:whole), census.picked)
  census.forms
    .filter(form => shows_all or root_of(form).y <= 3.0 or picked == form)
    .map(form => root_of(form))
}

fn above(root: Point) -> Point { Point { x: root.x, y: close_up_height * root.y } }

// Call this just before a change that moves the camera, so that it goes there smoothly.
pub action glide() {
  restart if running

  (@departure, @glided) = (@viewport.eye, 0.0)
  var last_frame = await motion.next_frame()
  while @glided < 1.0 {
    now = await motion.next_frame()
    seconds = 0.45 + 0.1 * @departure.hyperbolic_distance(@wanted)
    @glided += motion.seconds_between(last_frame, now) / seconds
    last_frame = now
  }
}

// With none, the camera chooses for itself.
pub fn choose(next: Framing?) {
  glide()
  @chosen = next
}

// The arguments are those of `Viewport.moved`.
pub fn move_by_hand(x: F64, dx: F64, factor: F64) {
  (@chosen, @glided) = (some(Framing.by_hand(@viewport.moved(x, dx, factor).eye)), 1.0)
}
