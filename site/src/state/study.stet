// The form that is being studied.
import ../rules/form { Form }
import ../rules/reduction { reduce }
import ../text/entry { Entry }
import ./camera
import ./playback

pub const opening_form = Form { a: 24, b: -67, c: 47 }

pub var first_entry = Entry.showing(opening_form)

// This is none while the entry is wrong, so that no result is ever shown for an earlier form.
pub live first = @first_entry.read().value().map(form => reduce(form))

pub fn enter_first(entry: Entry) {
  start_over()
  @first_entry = entry
}

fn start_over() {
  camera.choose(none)
  playback.jump_to(0)
}
