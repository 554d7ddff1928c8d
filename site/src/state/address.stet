// Keeps what is being studied in the page's address, so that a reload or a link brings it back.
import router

import ../text/entry { Entry }
import ./census
import ./study { Topic }

// A link's numbers go into the fields as they are, where they're checked as if they'd been typed.
pub fn entry(name: Str) -> Entry? {
  text = try router.query(name)
  [a, b, c] = text.split('_').list() else return none
  Entry { a: unescaped(a), b: unescaped(b), c: unescaped(c) }
}

pub fn topic() -> Topic? { Topic.from_name(try router.query("topic")) }

pub fn discriminant() -> Text? { router.query("d") }

task keep_up {
  restart on study.topic, study.first_entry, study.second_entry, census.typed

  (name, f, g) = (study.topic.name, joined(study.first_entry), joined(study.second_entry))
  if census.typed is some(d) {
    router.replace("?topic={name}&f={f}&g={g}&d={d}")
  } else {
    router.replace("?topic={name}&f={f}&g={g}")
  }
}

fn joined(typed: Entry) -> Text { "{escaped(typed.a)}_{escaped(typed.b)}_{escaped(typed.c)}" }

// An underscore separates the fields, so one that was typed has to be written another way.
fn escaped(field: Str) -> Text { field.replace("%", "%25").replace("_", "%5F") }

fn unescaped(field: Str) -> Text { field.replace("%5F", "_").replace("%25", "%") }
