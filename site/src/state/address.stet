// Keeps the page's address up with the tab and the fields, so that a reload or a link brings them
// back.
import router

import ../text/link { Link }
import ./drafts
import ./study

// The router allows some fifty changes of address in ten seconds, and then puts them off and merges
// them. A step mustn't wait, so past this many it's the typing that does, in a draft.
const most_prompt_saves = 16

var recent_saves = 0

// This is the address that the router was last given, so that no save is spent on it again.
var saved: Href? = none

// Where there's a draft, it's at least as new as the address.
pub fn current() -> Link { Link.read(drafts.current() else router.url) }

// Adds an entry to the browser's history. `keep_up` may not have saved the last key in the old one.
pub fn step(from: Link, to: Link) {
  save(from)
  router.step(to.href())
  @saved = to.href()
}

// Call this after Back or Forward. That entry's address may be behind its draft, so it has to be
// saved again, even if no field has changed.
pub fn save_afresh() {
  @saved = none
  keep_up.restart()
}

task keep_up {
  restart on study.inputs

  is_drafted = drafts.keep()
  if is_drafted and @recent_saves >= most_prompt_saves { await sleep(500ms) }
  save(study.inputs)
}

fn save(link: Link) {
  href = link.href()
  if @saved == href { return }
  router.replace(href)
  @saved = href
  count_save()
}

action count_save() {
  overlap if running

  @recent_saves += 1
  await sleep(10s)
  @recent_saves -= 1
}
