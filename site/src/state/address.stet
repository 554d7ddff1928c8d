// Keeps what is being studied in the page's address, so that a reload, a link or the browser's Back
// brings it back.
import browser
import router
import web

import ../rules/form { Form }
import ../text/entry { Entry }
import ../text/link { Input, joined, lone_field, parted }
import ./census
import ./drafts
import ./study { Topic }

// The router allows some fifty changes of address in ten seconds, and then puts them off and merges
// them. A step mustn't wait, so past this many it's the typing that does, in a draft.
const most_prompt_saves = 16

var recent_saves = 0
var saved: Href? = none  // This is the address that the router was last given.

// A link's numbers go into the fields as they are, where they're checked as if they'd been typed.
pub fn input(name: Str, usual: Form) -> Input<Entry> {
  word = query(name) else return :legible(Entry.showing(usual))
  parted(word)
}

pub fn topic() -> Topic { Topic.from_name(query("topic") else "") else :reduce }

pub fn discriminant() -> Input<Text>? { lone_field(try query("d")) }

fn query(name: Str) -> Text? {
  draft = drafts.current() else return router.query(name)
  web.query_pairs(draft).first_where(pair => pair.0 == name)?.1
}

// Makes a change that the browser's Back undoes. One that leaves the fields alone adds no step.
pub fn as_step(change: fn()) {
  (departure, before) = (link(), contents())
  change()
  if contents() == before { return }

  // `keep_up` may not have run since the last key.
  save(departure)
  router.step(link())
  @saved = link()
}

task keep_up {
  restart on study.topic, study.f_input, study.g_input, census.typed, @saved

  is_drafted = drafts.keep("{link()}")
  if is_drafted and @recent_saves >= most_prompt_saves { await sleep(500ms) }
  save(link())
}

task follow_history {
  if drafts.are_supported() {
    window.navigation.on_currententrychange(event => move_draft(event))
  }

  loop {
    await Window.wait_for(["popstate"])
    @saved = none
    study.restore()
  }
}

// The router may take a step late, and the draft then belongs to the new entry.
fn move_draft(event: NavigationCurrentEntryChangeEvent) {
  if event.navigation_type is not some(:push | :replace) { return }
  drafts.discard(event.from)
  drafts.keep("{link()}")
}

fn save(to: Href) {
  if @saved == to { return }
  router.replace(to)
  @saved = to
  count_save()
}

action count_save() {
  overlap if running

  @recent_saves += 1
  await sleep(10s)
  @recent_saves -= 1
}

fn contents() -> (Input<Entry>, Input<Entry>, Text) { (study.f_input, study.g_input, census.text) }

fn link() -> Href {
  (name, f, g) = (study.topic.name, joined(study.f_input), joined(study.g_input))
  if census.typed is some(:legible(d) | :garbled(d)) {
    "?topic={name}&f={f}&g={g}&d={d}"
  } else {
    "?topic={name}&f={f}&g={g}"
  }
}
