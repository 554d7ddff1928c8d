// Shortens a list of reduced forms as books do, by giving a form and its mirror image one entry.
import ./form { Form }

// A pair stands for both (a, b, c) and (a, −b, c).
pub data Folded { form: Form, is_pair: Bool }

// `listed` has all the reduced forms of a discriminant. A form on the boundary stands alone, since
// its mirror image isn't reduced.
pub fn fold_mirrors(listed: [Form]) -> List<Folded> {
  kept = listed.filter(form => form.b >= 0)
  kept.map(form => Folded { form, is_pair: 0 < form.b < form.a < form.c })
}
