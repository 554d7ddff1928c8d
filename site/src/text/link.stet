// Writes a form's three fields as one word for the page's address, and reads them back.
import ./entry { Entry }

pub fn joined(typed: Entry) -> Text { "{escaped(typed.a)}_{escaped(typed.b)}_{escaped(typed.c)}" }

pub fn parted(word: Str) -> Entry? {
  [a, b, c] = word.split('_').list() else return none
  Entry { a: unescaped(a), b: unescaped(b), c: unescaped(c) }
}

// An underscore separates the fields, so one that was typed has to be written another way.
fn escaped(field: Str) -> Text { field.replace("%", "%25").replace("_", "%5F") }

fn unescaped(field: Str) -> Text { field.replace("%5F", "_").replace("%25", "%") }
