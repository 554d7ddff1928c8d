// Brings a tab's answer into view, when a button far from it has opened the tab.
import browser

import ../state/study

// Call this along with the change. The page cuts to its place, which suits reduced motion too, and
// leaves no glide for a second tap to stop.
pub action bring_into_view() {
  restart if running

  place = window.scroll_y
  await next_draw()

  // The browser may have scrolled by itself, to follow the fields.
  window.scroll_to(window.scroll_x, place)

  // Where there's no verdict or product, an alert says why.
  selector = if study.topic is :reduce { "#plane" } else { "#verdict, #product, .alert" }
  answer = document.query_selector(selector) else panic("the tab has no answer")
  box = answer.get_bounding_client_rect()
  if box.top < 0.0 or box.bottom > F64(window.inner_height) {
    answer.scroll_into_view(block: :nearest)
  }
}
