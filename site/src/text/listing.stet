// Writes a discriminant's list as plain text, for notes and messages.
import ../rules/class_group { ClassGroup }
import ../rules/classes { class_number, common_factor }
import ../rules/form { Form }
import ../rules/mirrors { Folded, fold_mirrors }
import ./notation

// `forms` and `group` are those of the discriminant.
pub fn listing(discriminant: Int, forms: [Form], group: ClassGroup) -> Text {
  var text = "D = {notation.integer(discriminant)}, h = {class_number(forms)}, "
  text += "class group {notation.group(group.factors)}"
  for entry in fold_mirrors(forms) { text += "\n{triple(entry)}, {ending(entry.form, group)}" }
  text
}

fn triple(entry: Folded) -> Text {
  form = entry.form
  "({form.a}, {if entry.is_pair { "±" } else { "" }}{form.b}, {form.c})"
}

// A form's mirror image is its inverse, so they share an order and a genus.
fn ending(form: Form, group: ClassGroup) -> Text {
  if common_factor(form) > 1 { return "factor {common_factor(form)}" }
  order = group.orders.get(form) else panic("a primitive form has an order")
  genus = group.genera.get(form) else panic("a primitive form has a genus")
  "order {order}, genus {genus}"
}
