// Reads what someone has typed, or says what's wrong with it.
import ../rules/classes { Listable, max_listed }
import ../rules/form { Form, max_coefficient }
import ./notation

pub data Entry { a: Text, b: Text, c: Text }

pub type Reading<T> = valid(T) | invalid(Text)

pub fn Reading.value(take self) -> T? {
  claim (result is none) == (self is :invalid(_))

  :valid(value) = take self else return none
  value
}

pub fn Entry.showing(form: Form) -> Entry { Entry { a: "{form.a}", b: "{form.b}", c: "{form.c}" } }

pub fn Entry.read(self) -> Reading<Form> {
  spec typed = (whole_number(@a), whole_number(@b), whole_number(@c))
  claim (result is :valid(_)) == (typed is (some(a), some(b), some(c)) and is_accepted(a, b, c))
  claim if result is :valid(form) {
    typed.0 == form.a and typed.1 == form.b and typed.2 == form.c
  }

  claim never panics

  a = whole_number(@a) else return :invalid("Enter a whole number for a.")
  b = whole_number(@b) else return :invalid("Enter a whole number for b.")
  c = whole_number(@c) else return :invalid("Enter a whole number for c.")
  if Form.checked(a, b, c) is some(form) { :valid(form) } else { :invalid(objection(a, b, c)) }
}

spec fn is_accepted(a: Int, b: Int, c: Int) -> Bool {
  a > 0 and b * b - 4 * a * c < 0 and max(a, c) <= 1_000_000_000
}

fn objection(a: Int, b: Int, c: Int) -> Text {
  if a <= 0 or c <= 0 { return "A positive definite form needs a > 0 and c > 0." }
  if max(a, c) > max_coefficient {
    return "This page takes a and c up to {max_coefficient.with_commas()}."
  }

  if i128(b) * b == 4 * a * c {
    return "Here b² − 4ac = 0, so the form is degenerate. Try a smaller |b|."
  }

  "Here b² − 4ac > 0, so the form is indefinite and its roots are real. "
    + "It's positive definite when |b| ≤ {(4 * a * c - 1).isqrt()}."
}

pub fn read_discriminant(text: Str) -> Reading<Listable> {
  spec typed = whole_number(text)
  claim (result is :valid(_)) == (typed is some(d) and -10_000_000 <= d < 0 and d.floor_mod(4) <= 1)
  claim if result is :valid(d) { typed == d }

  // Within the limit, a discriminant that some form has is never refused.
  claim every form: Form {
    if typed == form.discriminant() and form.discriminant() >= -10_000_000 { result is :valid(_) }
  }

  claim never panics

  number = whole_number(text) else return :invalid("Enter a whole number for D.")
  if number >= 0 {
    return :invalid("A positive definite form has a negative discriminant.")
  }

  discriminant = Listable.of(number)
    else return :invalid("This page lists the forms only down to D = −{max_listed.with_commas()}.")
  if discriminant.floor_mod(4) > 1 {
    return :invalid("No form has this discriminant, since b² − 4ac is always 0 or 1 modulo 4.")
  }

  :valid(discriminant)
}

// This takes the minus sign that the page itself prints, and an en dash, too. A number that no Int
// can hold is read as the nearest one that can, so that it's refused for its size and not for its
// spelling.
fn whole_number(text: Str) -> Int? {
  plain = text.trim().replace("−", "-").replace("–", "-")
  digits = plain.strip_prefix("-") else plain.strip_prefix("+") else plain
  if digits.is_empty() or not digits.bytes.all(byte => byte.is_digit()) { return none }
  plain.to_int() else (if plain.starts_with("-") { Int.min_value() } else { Int.max_value() })
}

// The examples, a scramble and a click on a tile all go through the fields.
pub proof fn shown_form_reads_back(form: Form) {
  claim Entry.showing(form).read() == :valid(form)

  decimal_reads_back(form.a)
  decimal_reads_back(form.b)
  decimal_reads_back(form.c)
}

pub proof fn decimal_reads_back(n: Int) {
  require Int.min_value() <= n <= Int.max_value()

  claim whole_number("{n}") == n

  ascii_has_no_other_minus_sign("{n}".bytes)
}

// The page prints the first of these signs, so it comes with any figure that's copied from there,
// and a paper often prints the second, an en dash. If either were dropped, the page would study the
// mirror image of the form that was meant.
pub proof fn other_minus_signs_read_back(n: Int) {
  require 1 <= n <= Int.max_value()

  claim whole_number("−{n}") == -n
  claim whole_number("–{n}") == -n

  text = "{n}"
  prove every byte in text.bytes { byte.is_digit() }
  ascii_has_no_other_minus_sign(text.bytes)
  decimal_reads_back(-n)
}

proof fn ascii_has_no_other_minus_sign(bytes: [u8]) {
  require every byte in bytes { byte < 128 }

  claim bytes.replace("−", "-") == bytes and bytes.replace("–", "-") == bytes

  if bytes.size > 0 { ascii_has_no_other_minus_sign(bytes[1..]) }
}
