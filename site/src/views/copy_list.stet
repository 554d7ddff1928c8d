import browser

import ../state/census
import ../text/listing { listing }

// The notice lasts as long as this view, so give it the discriminant as its key.
pub view CopyList(discriminant: Int) {
  var notice = ""

  action copy_list() {
    restart if running

    // Emptying the notice has a screen reader announce a second copy too.
    @notice = ""
    is_copied = await Clipboard.write(listing(discriminant, census.forms, census.group))
    @notice = if is_copied { "Copied" } else { "The browser didn't allow copying." }
  }

  <div class="row">
    <button on.click={copy_list()}>"Copy list"</button>
    <span id="copy-notice" role="status">{@notice}</span>
  </div>
}
