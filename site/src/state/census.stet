// The list of a discriminant's reduced forms.
import ../rules/class_group { class_group }
import ../rules/classes { reduced_forms }
import ../rules/form { Form }
import ../text/entry { read_discriminant }
import ../text/link { Input }
import ./address
import ./camera
import ./study

// The discriminant is f's until someone types another.
pub var typed = address.discriminant()
pub var picked: Form? = none

pub live own_discriminant = study.f?.start.discriminant()

pub live text: Text = match @typed {
  some(:legible(number)) => number
  some(:garbled(_)) => ""
  none => @own_discriminant.map(discriminant => "{discriminant}") else ""
}

pub live reading = read_discriminant(@text)
pub live discriminant = @reading.value()
pub live forms = @discriminant.map(listed => reduced_forms(listed)) else []
pub live group = class_group(@forms)

// The reduced form of f, if it's one of those listed.
pub live own_form: Form? = if study.reduced_f is some(form) and @forms.has(form) {
  form
} else {
  none
}

// With none, the list goes back to f's discriminant.
pub fn enter(next: Text?) {
  camera.choose(none)
  (@typed, @picked) = (next.map(number => Input.legible(number)), none)
}

// This is `enter` for a click, which the browser's Back undoes.
pub fn show(next: Text?) { address.as_step(() => enter(next)) }

pub fn restore() { (@typed, @picked) = (address.discriminant(), none) }

// Picking the same form again lets it go.
pub fn pick(form: Form) {
  camera.choose(none)
  @picked = if @picked == form { none } else { form }
}
