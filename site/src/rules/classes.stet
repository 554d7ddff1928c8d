// The reduced forms of one discriminant, which are one for each class.
import ./form { Form }

// The search tries about |D| / 3 pairs, and past this it would hold up the page.
pub const max_listed = 10_000_000

pub type Listable = Int where -max_listed <= it < 0

// Returns the forms in order of a, and then of b.
pub fn reduced_forms(discriminant: Listable) -> List<Form> {
  claim every form in result { belongs(form, discriminant) }
  claim every form: Form {
    if belongs(form, discriminant) { result.has(form) }
  }

  claim every at in 1..result.size { comes_before(result[at - 1], result[at]) }
  claim terminates
  claim never panics

  var forms = List<Form>()
  var a = 1

  // A reduced form has |D| = 4ac − b² ≥ 3a².
  while 3 * a * a <= -discriminant {
    invariant every form in forms { form.a < a }
    invariant every form: Form {
      if belongs(form, discriminant) and form.a < a { forms.has(form) }
    }

    forms += reduced_forms_from(a, discriminant)
    a += 1
  }

  forms
}

fn reduced_forms_from(a: Int, discriminant: Listable) -> List<Form> {
  require 1 <= a <= max_listed
  claim every form in result { belongs(form, discriminant) and form.a == a }
  claim every form: Form {
    if belongs(form, discriminant) and form.a == a { result.has(form) }
  }

  claim every at in 1..result.size { result[at - 1].b < result[at].b }

  var forms = List<Form>()
  for b in (1 - a)..(a + 1) {
    invariant every form in forms { belongs(form, discriminant) and form.a == a and form.b < b }
    invariant every form: Form {
      if belongs(form, discriminant) and form.a == a and form.b < b { forms.has(form) }
    }

    if completed(a, b, discriminant) is some(form) and form.is_reduced() { forms.push(form) }
  }

  forms
}

// Returns the form of this discriminant that begins with a and b, if there is one.
fn completed(a: Int, b: Int, discriminant: Listable) -> Form? {
  require a >= 1
  claim if result is some(form) {
    form.a == a and form.b == b and form.discriminant() == discriminant
  }

  claim every form: Form {
    if form.a == a and form.b == b and form.discriminant() == discriminant { result == form }
  }

  four_ac = b * b - discriminant
  if four_ac % (4 * a) != 0 { return none }
  Form.checked(a, b, four_ac / (4 * a))
}

// The class number h(D) counts only the primitive forms.
pub fn class_number(forms: [Form]) -> Int {
  claim result == forms.count(form => is_primitive(form))
  claim never panics

  forms.count(form => common_factor(form) == 1)
}

pub fn common_factor(form: Form) -> Int {
  claim divides(result, form)
  claim every factor: Int {
    if divides(factor, form) { result % factor == 0 and factor <= result }
  }

  claim (result == 1) == is_primitive(form)
  claim never panics

  form.a.gcd(form.b).gcd(form.c)
}

pub spec fn divides(factor: Int, form: Form) -> Bool {
  factor >= 1 and form.a % factor == 0 and form.b % factor == 0 and form.c % factor == 0
}

pub spec fn is_primitive(form: Form) -> Bool {
  every factor: Int { factor == 1 or not divides(factor, form) }
}

spec fn belongs(form: Form, discriminant: Int) -> Bool {
  form.is_reduced() and form.discriminant() == discriminant
}

pub spec fn comes_before(first: Form, second: Form) -> Bool {
  first.a < second.a or (first.a == second.a and first.b < second.b)
}
