expect joined(:legible(Entry { a: "24", b: "-67", c: "47" })) == "24_-67_47"

test "any three fields read back" (typed: Entry) {
  expect parted(joined(:legible(typed))) == :legible(typed)
}

test "text that looks like a separator or an escape reads back" {
  pieces = ["", "_", "%", "25", "5F"]
  field = pieces[each(0..5)] + pieces[each(0..5)] + pieces[each(0..5)]
  typed = Entry { a: field, b: field, c: field }
  expect parted(joined(:legible(typed))) == :legible(typed)
}
