// Writes the tab and the fields as a link, and reads them back.
import web

import ../rules/form { Form }
import ./entry { Entry }
import ./topic { Topic }

// These stand in for a form that a link leaves out.
pub const opening_f = Form { a: 24, b: -67, c: 47 }
pub const opening_g = Form { a: 9, b: 25, c: 18 }

// What was typed, or came in a link. A garbled word is kept, so that a reload finds it again.
pub type Input<T> = legible(T) | garbled(word: Text)

// With no discriminant, the list follows f's.
pub data Link { topic: Topic, f: Input<Entry>, g: Input<Entry>, discriminant: Input<Text>? }

// A link's numbers go into the fields as they are, where they're checked as if they'd been typed.
pub fn Link.read(address: Str) -> Link {
  Link {
    topic: Topic.from_name(query(address, "topic") else "") else :reduce,
    f: form_in(address, "f", opening_f),
    g: form_in(address, "g", opening_g),
    discriminant: query(address, "d").map(word => lone_field(word)),
  }
}

pub fn Link.href(self) -> Href {
  (name, f, g) = (@topic.name, joined(@f), joined(@g))
  if @discriminant is some(:legible(d) | :garbled(d)) {
    "?topic={name}&f={f}&g={g}&d={d}"
  } else {
    "?topic={name}&f={f}&g={g}"
  }
}

pub fn fields(input: Input<Entry>) -> Entry {
  :legible(entry) = input else return Entry { a: "", b: "", c: "" }
  entry
}

fn query(address: Str, name: Str) -> Text? {
  web.query_pairs(address).first_where(pair => pair.0 == name)?.1
}

fn form_in(address: Str, name: Str, usual: Form) -> Input<Entry> {
  word = query(address, name) else return :legible(Entry.showing(usual))
  parted(word)
}

// A form's three fields make one word.
fn joined(input: Input<Entry>) -> Text {
  match input {
    :legible(typed) => "{escaped(typed.a)}_{escaped(typed.b)}_{escaped(typed.c)}"
    :garbled(word) => word
  }
}

fn parted(word: Str) -> Input<Entry> {
  [a, b, c] = word.split('_').list() else return :garbled(word)
  if is_broken(a) or is_broken(b) or is_broken(c) { return :garbled(word) }
  :legible(Entry { a: unescaped(a), b: unescaped(b), c: unescaped(c) })
}

fn lone_field(word: Str) -> Input<Text> {
  if is_broken(word) { :garbled(word) } else { :legible(word) }
}

// A field drops line breaks, so it would show a number that had been read as two pieces.
fn is_broken(field: Str) -> Bool { field.trim().has('\n') or field.trim().has('\r') }

// An underscore separates the fields, so one that was typed has to be written another way.
fn escaped(field: Str) -> Text { field.replace("%", "%25").replace("_", "%5F") }

fn unescaped(field: Str) -> Text { field.replace("%5F", "_").replace("%25", "%") }
