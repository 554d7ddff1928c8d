// The list of a discriminant's reduced forms.
import ../rules/class_group { class_group }
import ../rules/classes { reduced_forms }
import ../rules/form { Form }
import ../text/entry { read_discriminant }
import ./camera
import ./study

pub var picked: Form? = none

// The discriminant is f's until someone types another.
pub live typed = study.inputs.discriminant
pub live own_discriminant = study.f?.start.discriminant()

pub live text: Text = match @typed {
  some(:legible(number)) => number
  some(:garbled(_)) => ""
  none => @own_discriminant.map(discriminant => "{discriminant}") else ""
}

pub live reading = read_discriminant(@text)
pub live discriminant = @reading.value()
pub live forms = @discriminant.map(listed => reduced_forms(listed)) else []
pub live group = class_group(@forms)

// The reduced form of f, if it's one of those listed.
pub live own_form: Form? = if study.reduced_f is some(form) and @forms.has(form) {
  form
} else {
  none
}

// Picking the same form again lets it go.
pub fn pick(form: Form) {
  camera.choose(none)
  @picked = if @picked == form { none } else { form }
}

pub fn unpick() { @picked = none }
