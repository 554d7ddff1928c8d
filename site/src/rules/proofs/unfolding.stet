// Why a list that's shortened with ± loses no form and repeats none. Nothing here runs.
import ../classes { Listable, comes_before, reduced_forms }
import ../form { Form }
import ../mirrors { Folded, fold_mirrors }

spec fn stands_for(entry: Folded, form: Form) -> Bool {
  form.a == entry.form.a
    and form.c == entry.form.c
    and (form.b == entry.form.b or (entry.is_pair and form.b == -entry.form.b))
}

// Someone who writes out each ± gets every reduced form of the discriminant, once, and no other.
pub proof fn entries_unfold_to_the_list(discriminant: Listable, form: Form) {
  spec entries = fold_mirrors(reduced_forms(discriminant))
  claim (form.is_reduced() and form.discriminant() == discriminant)
    == any entry in entries { stands_for(entry, form) }

  claim every later in 0..entries.size {
    every earlier in 0..later {
      comes_before(entries[earlier].form, entries[later].form)
        and not (stands_for(entries[earlier], form) and stands_for(entries[later], form))
    }
  }

  spec listed = reduced_forms(discriminant)
  prove every later in 0..listed.size {
    every earlier in 0..later { comes_before(listed[earlier], listed[later]) }
  }

  // A form's entry is that of the listed form with the same size of b, and b ≥ 0.
  if form.is_reduced() and form.discriminant() == discriminant {
    spec upright = Form { ..form, b: max(form.b, -form.b) }
    prove upright.is_reduced() and upright.discriminant() == discriminant
  }
}
