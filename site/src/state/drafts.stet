// The address can lag behind the fields, since a browser limits how often it changes. So each entry
// of the history has a draft in the tab's storage, which is the link that it should have by now.
import browser
import page { Storage }
import router

// Returns false if this browser can't keep it.
pub fn keep(link: Str) -> ignorable Bool {
  entry = current_entry() else return false
  Storage.set(:session, key_of(entry), link)
}

pub fn current() -> Text? {
  entry = try current_entry()

  // A link that's loaded in another's place gets the same entry, but the draft isn't its own.
  loaded_by = window.navigation.activation?.navigation_type
  if router.arrival is :loaded and loaded_by is some(:replace) { return none }
  Storage.get(:session, key_of(entry))
}

pub fn discard(entry: NavigationHistoryEntry) { _ = Storage.set(:session, key_of(entry), none) }

pub fn are_supported() -> Bool { window.supports("navigation") }

fn current_entry() -> NavigationHistoryEntry? {
  if are_supported() { window.navigation.current_entry } else { none }
}

fn key_of(entry: NavigationHistoryEntry) -> Text { "draft {entry.key}" }
