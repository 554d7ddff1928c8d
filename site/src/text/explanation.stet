// Says in words why Gauss does what he does.
import ../rules/form { Form }
import ../rules/reduction { Move }
import ./notation { integer }

// `next` is the move that is made from this form, or none if it's reduced.
pub fn of_step(form: Form, next: Move?, name: Str = "f") -> Text {
  move = next else return of_reduced(form, name)
  match move {
    :shift(k) => of_shift(form, k)
    :flip => of_flip(form)
  }
}

fn of_shift(form: Form, k: Int) -> Text {
  reason = if form.b == -form.a and form.a <= form.c {
    "b = −a, so the root is on the right wall, which is left out."
  } else {
    "b = {integer(form.b)} is outside −{form.a} < b ≤ {form.a}."
  }

  direction = if k > 0 { "left" } else { "right" }
  "{reason} Replacing x by {notation.linear(1, k)} moves the root {k.abs()} to the {direction}."
}

fn of_flip(form: Form) -> Text {
  reason = if form.a == form.c {
    "a = c and b < 0, so the root is on the right half of the arc, which is left out."
  } else {
    "a = {form.a} is more than c = {form.c}, so the root is inside the unit circle."
  }

  "{reason} Replacing (x, y) by (−y, x) swaps a with c, negates b and sends τ to −1/τ."
}

fn of_reduced(form: Form, name: Str) -> Text {
  place = if form.is_on_boundary() {
    "The root is on the boundary of the golden tile, where the form with b ≥ 0 is the one kept."
  } else {
    "|b| < a < c, so the root is inside the golden tile."
  }

  "{place} No other reduced form is equivalent to {name}."
}
