// Reads what someone has typed, or says what's wrong with it.
import ../rules/classes { Listable, max_listed }
import ../rules/form { Form, max_coefficient }
import ./notation

pub data Entry { a: Text, b: Text, c: Text }

pub type Reading<T> = valid(T) | invalid(Text)

pub fn Reading.value(take self) -> T? {
  :valid(value) = take self else return none
  value
}

pub fn Entry.showing(form: Form) -> Entry { Entry { a: "{form.a}", b: "{form.b}", c: "{form.c}" } }

pub fn Entry.read(self) -> Reading<Form> {
  a = whole_number(@a) else return :invalid("Enter a whole number for a.")
  b = whole_number(@b) else return :invalid("Enter a whole number for b.")
  c = whole_number(@c) else return :invalid("Enter a whole number for c.")
  if Form.checked(a, b, c) is some(form) { :valid(form) } else { :invalid(objection(a, b, c)) }
}

fn objection(a: Int, b: Int, c: Int) -> Text {
  if a <= 0 or c <= 0 { return "A positive definite form needs a > 0 and c > 0." }
  if max(a, c) > max_coefficient {
    return "This page takes a and c up to {max_coefficient.with_commas()}."
  }

  if i128(b) * b == 4 * a * c {
    return "Here b² − 4ac = 0, so the form is degenerate. Try a smaller |b|."
  }

  "Here b² − 4ac > 0, so the form is indefinite and its roots are real. "
    + "It's positive definite when |b| ≤ {(4 * a * c - 1).isqrt()}."
}

pub fn read_discriminant(text: Str) -> Reading<Listable> {
  number = whole_number(text) else return :invalid("Enter a whole number for D.")
  if number >= 0 {
    return :invalid("A positive definite form has a negative discriminant.")
  }

  discriminant = Listable.of(number)
    else return :invalid("This page lists the forms only down to D = −{max_listed.with_commas()}.")
  if discriminant.floor_mod(4) > 1 {
    return :invalid("No form has this discriminant, since b² − 4ac is always 0 or 1 modulo 4.")
  }

  :valid(discriminant)
}

// This takes the minus sign that the page itself prints, too. A number that no Int can hold is read
// as the nearest one that can, so that it's refused for its size and not for its spelling.
fn whole_number(text: Str) -> Int? {
  plain = text.trim().replace("−", "-")
  digits = plain.strip_prefix("-") else plain.strip_prefix("+") else plain
  if digits.is_empty() or not digits.bytes.all(byte => byte.is_digit()) { return none }
  plain.to_int() else (if plain.starts_with("-") { Int.min_value() } else { Int.max_value() })
}
