fn problem(a: Str, b: Str, c: Str) -> Text {
  :invalid(message) = Entry { a, b, c }.read() else return ""
  message
}

test "any form reads back" (form: Form) { expect Entry.showing(form).read() == :valid(form) }

test "spaces, a plus and a printed minus are accepted" {
  expect Entry { a: " 2 ", b: "−1", c: "+3" }.read().value() == Form { a: 2, b: -1, c: 3 }
}

test "each mistake gets its own sentence" {
  expect problem("", "1", "1") == "Enter a whole number for a."
  expect problem("1", "-", "1") == "Enter a whole number for b."
  expect problem("1", "1", "2.5") == "Enter a whole number for c."
  expect problem("-1", "0", "-1") == "A positive definite form needs a > 0 and c > 0."
  expect problem("1", "-4", "4").contains("degenerate")
  expect problem("1", "5", "4").ends_with("when |b| ≤ 3.")
  expect problem("1", "-99999999999999999999999", "4").contains("indefinite")
  expect problem("1", "0", "99999999999999999999999")
    == "This page takes a and c up to 1,000,000,000."
}

test "a number in any other notation is refused, and not read in part" {
  typed = each(
    "1e3",
    "1,000",
    "1_000",
    "1 000",
    "0x10",
    "--1",
    "+-1",
    "1-",
    "௧",
    "–",
    "1–1",
    "-–1",
    "–−1",
    "+–1",
    "– 1",
    "—1",
  )
  expect problem("1000", typed, "1000") == "Enter a whole number for b."
}

test "the least Int is refused in every field" {
  least = "{Int.min_value()}"
  expect problem(least, "0", "1").contains("a > 0") and problem("1", "0", least).contains("c > 0")
  expect problem("1", least, "1").contains("indefinite")
  expect read_discriminant(least) is :invalid(message) and message.contains("only down to")
}

test "spaces, a plus and leading zeros don't change a number" (size: u32, zeros: u8) {
  digits = "{"0".repeat(zeros)}{size}"
  for (sign, factor) in [("", 1), ("+", 1), ("-", -1), ("−", -1), ("–", -1)] {
    expect whole_number(" {sign}{digits} ") == factor * Int(size)
  }
}
