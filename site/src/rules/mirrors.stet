// Shortens a list of reduced forms as books do, by giving a form and its mirror image one entry.
import ./classes { Listable, comes_before, reduced_forms }
import ./form { Form }

// A pair stands for both (a, b, c) and (a, −b, c).
pub data Folded { form: Form, is_pair: Bool }

// `listed` has all the reduced forms of a discriminant. A form on the boundary stands alone, since
// its mirror image isn't reduced.
pub fn fold_mirrors(listed: [Form]) -> List<Folded> {
  claim every entry in result { listed.has(entry.form) and entry.form.b >= 0 }
  claim every entry in result {
    entry.is_pair == (0 < entry.form.b < entry.form.a < entry.form.c)
  }

  claim every form in listed {
    form.b < 0 or any entry in result { entry.form == form }
  }

  claim if is_in_order(listed) { is_in_order(result.map(entry => entry.form)) }
  claim never panics

  kept = listed.filter(form => form.b >= 0)
  kept.map(form => Folded { form, is_pair: 0 < form.b < form.a < form.c })
}

spec fn is_in_order(forms: [Form]) -> Bool {
  every later in 0..forms.size {
    every earlier in 0..later { comes_before(forms[earlier], forms[later]) }
  }
}

spec fn stands_for(entry: Folded, form: Form) -> Bool {
  form.a == entry.form.a
    and form.c == entry.form.c
    and (form.b == entry.form.b or (entry.is_pair and form.b == -entry.form.b))
}

// Someone who writes out each ± gets every reduced form of the discriminant, once, and no other.
pub proof fn entries_unfold_to_the_list(discriminant: Listable, form: Form) {
  spec entries = fold_mirrors(reduced_forms(discriminant))
  claim (form.is_reduced() and form.discriminant() == discriminant)
    == any entry in entries { stands_for(entry, form) }

  claim every later in 0..entries.size {
    every earlier in 0..later {
      comes_before(entries[earlier].form, entries[later].form)
        and not (stands_for(entries[earlier], form) and stands_for(entries[later], form))
    }
  }

  spec listed = reduced_forms(discriminant)
  prove every later in 0..listed.size {
    every earlier in 0..later { comes_before(listed[earlier], listed[later]) }
  }

  // A form's entry is that of the listed form with the same size of b, and b ≥ 0.
  if form.is_reduced() and form.discriminant() == discriminant {
    spec upright = Form { ..form, b: max(form.b, -form.b) }
    prove upright.is_reduced() and upright.discriminant() == discriminant
  }
}
