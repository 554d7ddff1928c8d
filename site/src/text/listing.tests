import ../rules/class_group { class_group }
import ../rules/classes { Listable, reduced_forms }

fn lines_for(discriminant: Listable) -> List<Text> {
  forms = reduced_forms(discriminant)
  listing(discriminant, forms, class_group(forms)).split('\n').list().map(line => Text(line))
}

expect lines_for(-3) == ["D = −3, h = 1, class group trivial", "(1, 1, 1), order 1, genus 1"]

test "a form on the boundary takes no ±, whether b = a or a = c" {
  expect lines_for(-15) == [
    "D = −15, h = 2, class group C₂",
    "(1, 1, 4), order 1, genus 1",
    "(2, 1, 2), order 2, genus 2",
  ]
  expect lines_for(-92) == [
    "D = −92, h = 3, class group C₃",
    "(1, 0, 23), order 1, genus 1",
    "(2, 2, 12), factor 2",
    "(3, ±2, 8), order 3, genus 1",
    "(4, ±2, 6), factor 2",
  ]
}

// Writes ± just when a form's mirror image is found in the list too. Each form of a pair writes the
// entry for itself, so there'd be a line too many if their orders or genera differed.
fn slow_entries(discriminant: Listable) -> List<Text> {
  forms = reduced_forms(discriminant)
  (listed, group) = (Set.of(forms), class_group(forms))
  var entries = List<Text>()
  for form in forms.sorted_by(form => (form.a, form.b.abs())) {
    sign = if form.b != 0 and listed.has(Form { ..form, b: -form.b }) { "±" } else { "" }
    last_words = match (group.orders.get(form), group.genera.get(form)) {
      (some(order), some(genus)) => "order {order}, genus {genus}"
      else => "factor {form.a.gcd(form.b).gcd(form.c)}"
    }

    entry = "({form.a}, {sign}{form.b.abs()}, {form.c}), {last_words}"
    if entries.last() != entry { entries.push(entry) }
  }

  entries
}

test "the entries of small discriminants are those of a slow model" {
  set_time_limit(120s)
  for size in 3..=3000 {
    if size % 4 is 0 | 3 { expect lines_for(-size)[1..] == slow_entries(-size) }
  }
}

test "and so are those of the longest lists" {
  set_time_limit(120s)
  discriminant = each(-10_000_000, -9_999_999, -9_983_951, -9_721_799)
  expect lines_for(discriminant)[1..] == slow_entries(discriminant)
}
