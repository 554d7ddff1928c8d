// The address can lag behind the fields, since a browser limits how often it changes. So each entry
// of the history has a draft in the tab's storage, which is the link that it should have by now.
import browser
import page { Storage }
import router

import ./study

// Keeps the link as it is now. Returns false if this browser can't.
pub fn keep() -> ignorable Bool {
  entry = current_entry() else return false
  Storage.set(:session, key_of(entry), "{study.inputs.href()}")
}

pub fn current() -> Text? {
  entry = try current_entry()

  // A link that's loaded in another's place gets the same entry, but the draft isn't its own.
  loaded_by = window.navigation.activation?.navigation_type
  if router.arrival is :loaded and loaded_by is some(:replace) { return none }
  Storage.get(:session, key_of(entry))
}

task follow_entries {
  if are_supported() {
    window.navigation.on_currententrychange(event => move_draft(event))
  }
}

// The router may take a step late, and the draft then belongs to the new entry.
fn move_draft(event: NavigationCurrentEntryChangeEvent) {
  if event.navigation_type is not some(:push | :replace) { return }
  _ = Storage.set(:session, key_of(event.from), none)
  keep()
}

fn are_supported() -> Bool { window.supports("navigation") }

fn current_entry() -> NavigationHistoryEntry? {
  if are_supported() { window.navigation.current_entry } else { none }
}

fn key_of(entry: NavigationHistoryEntry) -> Text { "draft {entry.key}" }
