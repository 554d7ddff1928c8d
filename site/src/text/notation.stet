// Writes numbers, forms and moves as a textbook would.
import ../rules/composition { Bilinear }
import ../rules/form { Form }
import ../rules/matrix { Matrix }
import ../rules/reduction { Move }

const raised_digits: List<Text> = ["⁰", "¹", "²", "³", "⁴", "⁵", "⁶", "⁷", "⁸", "⁹"]
const lowered_digits: List<Text> = ["₀", "₁", "₂", "₃", "₄", "₅", "₆", "₇", "₈", "₉"]

pub fn integer(n: Int) -> Text { "{n}".replace("-", "−") }

pub fn fraction(top: Int, bottom: Int) -> Text {
  if bottom == 1 { integer(top) } else { "{integer(top)}/{bottom}" }
}

pub fn triple(form: Form) -> Text { "({form.a}, {integer(form.b)}, {form.c})" }

pub fn polynomial(form: Form, x: Str = "x", y: Str = "y") -> Text {
  sum_of([form.a, form.b, form.c], ["{x}²", "{x}{y}", "{y}²"])
}

pub fn bilinear(sum: Bilinear) -> Text {
  sum_of([sum.xz, sum.xw, sum.yz, sum.yw], ["xz", "xw", "yz", "yw"])
}

pub fn linear(of_x: Int, of_y: Int) -> Text { sum_of([of_x, of_y], ["x", "y"]) }

pub fn substitution(matrix: Matrix, name: Str = "f") -> Text {
  "{name}({linear(matrix.p, matrix.q)}, {linear(matrix.r, matrix.s)})"
}

// Writes (−b + √D) / 2a. It isn't put in lowest terms, so that D can be seen at every step.
pub fn root(form: Form) -> Text {
  radical = "√{integer(form.discriminant())}"
  top = if form.b == 0 { radical } else { "({integer(-form.b)} + {radical})" }
  "{top} / {2 * form.a}"
}

pub fn generator(move: Move) -> Text {
  match move {
    :flip => "S"
    :shift(1) => "T"
    :shift(k) => "T{exponent(k)}"
  }
}

// Writes a product of cyclic groups of these sizes.
pub fn group(factors: [Int]) -> Text {
  if factors.is_empty() { return "trivial" }
  factors.map(size => "C{in_digits(size, lowered_digits)}").join(" × ")
}

fn exponent(n: Int) -> Text {
  "{if n < 0 { "⁻" } else { "" }}{in_digits(n.abs(), raised_digits)}"
}

fn in_digits(n: Int, digits: [Text]) -> Text {
  "{n}".bytes.map(digit => digits[digit - '0']).join("")
}

// Leaves out a term that is 0, and a coefficient that is 1.
fn sum_of(coefficients: [Int], monomials: [Str]) -> Text {
  var text = ""
  for at, coefficient in coefficients {
    if coefficient == 0 { continue }
    text += sign(text.is_empty(), coefficient < 0)
    if coefficient.abs() != 1 { text += "{coefficient.abs()}" }
    text += monomials[at]
  }

  text
}

table sign(is_first: Bool, is_negative: Bool) -> Str {
  true  | false => ""
  true  | true  => "−"
  false | false => " + "
  false | true  => " − "
}
