// Writes a form's three fields as one word for the page's address, and reads them back.
import ./entry { Entry }

// What was typed, or came in a link. A garbled word is kept, so that a reload finds it again.
pub type Input<T> = legible(T) | garbled(word: Text)

pub fn fields(input: Input<Entry>) -> Entry {
  :legible(entry) = input else return Entry { a: "", b: "", c: "" }
  entry
}

pub fn joined(input: Input<Entry>) -> Text {
  match input {
    :legible(typed) => "{escaped(typed.a)}_{escaped(typed.b)}_{escaped(typed.c)}"
    :garbled(word) => word
  }
}

pub fn parted(word: Str) -> Input<Entry> {
  [a, b, c] = word.split('_').list() else return :garbled(word)
  if is_broken(a) or is_broken(b) or is_broken(c) { return :garbled(word) }
  :legible(Entry { a: unescaped(a), b: unescaped(b), c: unescaped(c) })
}

pub fn lone_field(word: Str) -> Input<Text> {
  if is_broken(word) { :garbled(word) } else { :legible(word) }
}

// A field drops line breaks, so it would show a number that had been read as two pieces.
fn is_broken(field: Str) -> Bool { field.trim().has('\n') or field.trim().has('\r') }

// An underscore separates the fields, so one that was typed has to be written another way.
fn escaped(field: Str) -> Text { field.replace("%", "%25").replace("_", "%5F") }

fn unescaped(field: Str) -> Text { field.replace("%5F", "_").replace("%25", "%") }
