// How far through the reduction the page is.
import ../geometry/geodesic
import ../geometry/point { Point, root_of }
import ../rules/reduction { Reduction }
import ./camera
import ./motion
import ./study

// This counts moves, and has a fraction while the root is in the air.
var position = 0.0
var goal = 0
pub var is_playing = false

pub live last = study.on_stage.map(reduction => reduction.move_count()).max() else 0

// The step that this hop began from.
live takeoff = whole(if F64(@goal) < @position { @position.ceil() } else { @position.floor() })

// The step that the root will stand on when this hop is over.
pub live landing = @takeoff + (@goal - @takeoff).sign()

// The step that the root last stood on, which is the one that the figures describe. With reduced
// motion, the root cuts to its landing halfway through a hop.
pub live step = if motion.prefers_stillness { whole(@position.round()) } else { @takeoff }

pub live is_finished = @last > 0 and @position == F64(@last)

task hop {
  run while @position != F64(@goal)

  var last_frame = await motion.next_frame()
  loop {
    now = await motion.next_frame()
    stride = motion.seconds_between(last_frame, now) / seconds_for_hop()
    last_frame = now
    @position = F64(@goal).clamp(@position - stride, @position + stride)
    if @position == F64(@goal) { @is_playing = false }
  }
}

// A close-up zooms out and in again during a long hop, which needs more time.
fn seconds_for_hop() -> F64 {
  usual = 1.2
  (:close_up, some(reduction)) = (camera.framing, study.followed) else return usual
  (from, to) = (root_at(reduction, @takeoff), root_at(reduction, @landing))
  usual + 0.2 * from.hyperbolic_distance(to)
}

pub fn jump_to(index: Int) {
  if camera.framing is :close_up and @position != F64(index) { camera.glide() }
  (@position, @goal, @is_playing) = (F64(index), index, false)
}

// A hop that's under way ends at once, so every press counts.
pub fn hop_by(moves: Int) {
  jump_to(@landing)
  @goal = (@goal + moves).clamp(0, @last)
}

// A pause lets the root land, and playing from the end starts over.
pub fn play_or_pause() {
  if @is_playing {
    (@goal, @is_playing) = (@landing, false)
  } else if @last > 0 {
    if @is_finished { jump_to(0) }
    (@goal, @is_playing) = (@last, true)
  }
}

// Of two reductions, the shorter one waits at its last step.
pub fn step_in(reduction: Reduction) -> Int { min(@step, reduction.move_count()) }

pub fn root_now(reduction: Reduction) -> Point {
  index = whole(@position.floor())
  (from, to) = (root_at(reduction, index), root_at(reduction, index + 1))
  share = motion.eased(@position - F64(index))
  if share == 0.0 { return from }

  // Both take the same path. Each is the pace that looks even in its framing.
  if camera.framing is :close_up { from.toward(to, share) } else { geodesic.along(from, to, share) }
}

fn root_at(reduction: Reduction, index: Int) -> Point {
  root_of(reduction.steps[min(index, reduction.move_count())].form)
}

fn whole(moves: F64) -> Int { moves.to_int_clamped(0, @last) }
