// Keeps what is being studied in the page's address, so that a reload, a link or the browser's Back
// brings it back.
import browser
import router

import ../text/entry { Entry }
import ../text/link { Input, Link }
import ./census
import ./drafts
import ./study

// The router allows some fifty changes of address in ten seconds, and then puts them off and merges
// them. A step mustn't wait, so past this many it's the typing that does, in a draft.
const most_prompt_saves = 16

var recent_saves = 0
var saved: Href? = none  // This is the address that the router was last given.

pub fn current() -> Link { Link.read(drafts.current() else router.url) }

// Makes a change that the browser's Back undoes. One that leaves the fields alone adds no step.
pub fn as_step(change: fn()) {
  (departure, before) = (link(), contents())
  change()
  if contents() == before { return }

  // `keep_up` may not have run since the last key.
  save(departure)
  router.step(link())
  @saved = link()
}

task keep_up {
  restart on study.inputs, @saved

  is_drafted = drafts.keep("{link()}")
  if is_drafted and @recent_saves >= most_prompt_saves { await sleep(500ms) }
  save(link())
}

task follow_history {
  if drafts.are_supported() {
    window.navigation.on_currententrychange(event => move_draft(event))
  }

  loop {
    await Window.wait_for(["popstate"])
    @saved = none
    study.restore(current())
  }
}

// The router may take a step late, and the draft then belongs to the new entry.
fn move_draft(event: NavigationCurrentEntryChangeEvent) {
  if event.navigation_type is not some(:push | :replace) { return }
  drafts.discard(event.from)
  drafts.keep("{link()}")
}

fn save(to: Href) {
  if @saved == to { return }
  router.replace(to)
  @saved = to
  count_save()
}

action count_save() {
  overlap if running

  @recent_saves += 1
  await sleep(10s)
  @recent_saves -= 1
}

fn contents() -> (Input<Entry>, Input<Entry>, Text) { (study.f_input, study.g_input, census.text) }

fn link() -> Href { study.inputs.href() }
