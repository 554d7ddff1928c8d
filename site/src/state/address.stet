// Keeps what is being studied in the page's address, so that a reload or a link brings it back.
import router

import ../rules/form { Form }
import ../text/entry { Entry }
import ../text/link { Input, joined, lone_field, parted }
import ./census
import ./study { Topic }

// A link's numbers go into the fields as they are, where they're checked as if they'd been typed.
pub fn input(name: Str, usual: Form) -> Input<Entry> {
  word = router.query(name) else return :legible(Entry.showing(usual))
  parted(word)
}

pub fn topic() -> Topic? { Topic.from_name(try router.query("topic")) }

pub fn discriminant() -> Input<Text>? { lone_field(try router.query("d")) }

task keep_up {
  restart on study.topic, study.first_input, study.second_input, census.typed

  (name, f, g) = (study.topic.name, joined(study.first_input), joined(study.second_input))
  if census.typed is some(:legible(d) | :garbled(d)) {
    router.replace("?topic={name}&f={f}&g={g}&d={d}")
  } else {
    router.replace("?topic={name}&f={f}&g={g}")
  }
}
