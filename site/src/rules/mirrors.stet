// Shortens a list of reduced forms as books do, by giving a form and its mirror image one entry.
import ./classes { comes_before }
import ./form { Form }

// A pair stands for both (a, b, c) and (a, −b, c).
pub data Folded { form: Form, is_pair: Bool }

// `listed` has all the reduced forms of a discriminant. A form on the boundary stands alone, since
// its mirror image isn't reduced.
pub fn fold_mirrors(listed: [Form]) -> List<Folded> {
  claim every entry in result { listed.has(entry.form) and entry.form.b >= 0 }
  claim every entry in result {
    entry.is_pair == (0 < entry.form.b < entry.form.a < entry.form.c)
  }

  claim every form in listed {
    form.b < 0 or any entry in result { entry.form == form }
  }

  claim if is_in_order(listed) { is_in_order(result.map(entry => entry.form)) }
  claim never panics

  kept = listed.filter(form => form.b >= 0)
  kept.map(form => Folded { form, is_pair: 0 < form.b < form.a < form.c })
}

spec fn is_in_order(forms: [Form]) -> Bool {
  every later in 0..forms.size {
    every earlier in 0..later { comes_before(forms[earlier], forms[later]) }
  }
}
