// The forms that are being studied, and what is being asked about them.
import ../rules/composition { Composition, compose, inverse, obstacle }
import ../rules/form { Form }
import ../rules/matrix { Matrix }
import ../rules/reduction { Reduction, reduce }
import ../text/entry { Entry }
import ../text/link { Input, Link, fields }
import ../text/topic { Topic }
import ./address
import ./camera
import ./census
import ./history
import ./playback

// The tab and all the fields, which are just what a link holds.
pub var inputs = address.current()

pub live topic = @inputs.topic
pub live f_input = @inputs.f
pub live g_input = @inputs.g

// Each is none while its entry is wrong, so that no result is ever shown for an earlier form.
pub live f = fields(@f_input).read().value().map(form => reduce(form))
pub live g = fields(@g_input).read().value().map(form => reduce(form))

pub live reduced_f = @f?.end().form

pub live composition: Composition? = match (@f, @g) {
  (some(f), some(g)) if obstacle(f.start, g.start) is none => compose(f.start, g.start)
  else => none
}

pub live composite = @composition?.reduction

// The reduction that a close-up follows.
pub live followed = if @topic is :compose { @composite } else { @f }

// The reductions whose roots are hopping in the picture.
pub live on_stage: List<Reduction> = match @topic {
  :reduce => [@f].filter_map(it => it)
  :compare => [@f, @g].filter_map(it => it)
  :compose => [@composite].filter_map(it => it)
  :census => []
}

pub fn open(next: Topic) {
  if next == @topic { return }
  start_over()
  @inputs.topic = next
}

pub fn enter_f(entry: Entry) {
  start_over()
  enter_discriminant(none)
  @inputs.f = :legible(entry)
}

pub fn enter_g(entry: Entry) {
  start_over()
  @inputs.g = :legible(entry)
}

// With none, the list goes back to f's discriminant.
pub fn enter_discriminant(text: Text?) {
  camera.choose(none)
  census.unpick()
  @inputs.discriminant = text.map(number => Input.legible(number))
}

// These four are for clicks, each of which the browser's Back undoes as a whole. A form that's
// picked from the list opens the tab where it's studied.
pub fn show_f(form: Form, topic: Topic = :reduce) {
  history.as_step(() => {
    enter_f(Entry.showing(form))
    open(topic)
  })
}

pub fn show_g(form: Form, topic: Topic = :compare) {
  history.as_step(() => {
    enter_g(Entry.showing(form))
    open(topic)
  })
}

pub fn show_both(f: Form, g: Form) {
  history.as_step(() => {
    enter_f(Entry.showing(f))
    enter_g(Entry.showing(g))
  })
}

pub fn show_discriminant(text: Text?) { history.as_step(() => enter_discriminant(text)) }

pub fn restore(link: Link) {
  start_over()
  census.unpick()
  @inputs = link
}

// Replaces f by a random form of the same class.
pub fn scramble() {
  var form = (@f else return).end().form
  for _ in 0..3 {
    k = [-3, -2, 2, 3][Random.below(4)]
    for matrix in [Matrix.flip(), Matrix.shift(k)] {
      // A move that would pass the limit is left out.
      if form.transformed(matrix) is some(next) { form = next }
    }
  }

  show_f(form)
}

pub fn use_product() { show_f((@composite else return).end().form, topic: :compose) }

pub fn invert() { show_g(inverse((@f else return).start), topic: :compose) }

fn start_over() {
  camera.choose(none)
  playback.jump_to(0)
}
