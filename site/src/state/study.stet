// The form that is being studied.
import ../rules/form { Form }
import ../rules/matrix { Matrix }
import ../rules/reduction { reduce }
import ../text/entry { Entry }
import ./camera
import ./playback

pub const opening_form = Form { a: 24, b: -67, c: 47 }

pub var first_entry = Entry.showing(opening_form)

// This is none while the entry is wrong, so that no result is ever shown for an earlier form.
pub live first = @first_entry.read().value().map(form => reduce(form))

pub fn enter_first(entry: Entry) {
  start_over()
  @first_entry = entry
}

pub fn show_first(form: Form) { enter_first(Entry.showing(form)) }

// Replaces f by a random form of the same class.
pub fn scramble() {
  var form = (@first else return).end().form
  for _ in 0..3 {
    k = [-3, -2, 2, 3][Random.below(4)]
    for matrix in [Matrix.flip(), Matrix.shift(k)] {
      // A move that would pass the limit is left out.
      if form.transformed(matrix) is some(next) { form = next }
    }
  }

  show_first(form)
}

fn start_over() {
  camera.choose(none)
  playback.jump_to(0)
}
