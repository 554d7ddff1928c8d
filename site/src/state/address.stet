// Keeps what is being studied in the page's address, so that a reload, a link or the browser's Back
// brings it back.
import router

import ../rules/form { Form }
import ../text/entry { Entry }
import ../text/link { Input, joined, lone_field, parted }
import ./census
import ./study { Topic }

// A link's numbers go into the fields as they are, where they're checked as if they'd been typed.
pub fn input(name: Str, usual: Form) -> Input<Entry> {
  word = router.query(name) else return :legible(Entry.showing(usual))
  parted(word)
}

pub fn topic() -> Topic { Topic.from_name(router.query("topic") else "") else :reduce }

pub fn discriminant() -> Input<Text>? { lone_field(try router.query("d")) }

// Makes a change that the browser's Back undoes. One that leaves the fields alone adds no step.
pub fn as_step(change: fn()) {
  (departure, before) = (link(), contents())
  change()
  if contents() == before { return }

  // `keep_up` may not have run since the last key.
  router.replace(departure)
  router.step(link())
}

task keep_up {
  restart on study.topic, study.first_input, study.second_input, census.typed

  router.replace(link())
}

task follow_history {
  loop {
    await Window.wait_for(["popstate"])
    study.restore()
  }
}

fn contents() -> (Input<Entry>, Input<Entry>, Text) {
  (study.first_input, study.second_input, census.text)
}

fn link() -> Href {
  (name, f, g) = (study.topic.name, joined(study.first_input), joined(study.second_input))
  if census.typed is some(:legible(d) | :garbled(d)) {
    "?topic={name}&f={f}&g={g}&d={d}"
  } else {
    "?topic={name}&f={f}&g={g}"
  }
}
