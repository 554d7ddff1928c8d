expect joined(:legible(Entry { a: "24", b: "-67", c: "47" })) == "24_-67_47"

test "any three fields read back, unless one has a line break inside it" (typed: Entry) {
  word = joined(:legible(typed))
  is_whole =
    [typed.a, typed.b, typed.c].all(field => field.trim().replace("\r", "\n").lines().size <= 1)

  expect parted(word) == if is_whole { :legible(typed) } else { :garbled(word) }
}

test "a reload reads any word as it was first read" (pieces: List<Text>) {
  input = parted(pieces.join("_"))
  expect parted(joined(input)) == input
}

test "text that looks like a separator or an escape reads back" {
  pieces = ["", "_", "%", "25", "5F"]
  field = pieces[each(0..5)] + pieces[each(0..5)] + pieces[each(0..5)]
  typed = Entry { a: field, b: field, c: field }
  expect parted(joined(:legible(typed))) == :legible(typed)
}

test "a link with no parts has the opening forms, and no discriminant" {
  expect "{Link.read("/").href()}" == "?topic=reduce&f=24_-67_47&g=9_25_18"
}

test "a whole link reads back, whatever marks its fields hold" {
  marks = each("", "-47", "a&g=1", "+ #?", "%26_", "−௧")
  link = Link {
    topic: Topic.all[each(0..4)],
    f: :legible(Entry { a: marks, b: "1", c: "2" }),
    g: :garbled("7"),
    discriminant: if each(true, false) { some(Input.legible(Text(marks))) } else { none },
  }

  expect Link.read("{link.href()}") == link
}
