// The button that sends a book or a change back to its reader, and the dialog that asks why.
import calls
import widgets/dialog
import ../../src/approvals { Review }

pub view SendBackButton(reader: Str, review: Review) {
  live decision = calls.deciding_on(review)
  var is_asking = false

  <button
    class="ghost"
    aria-label="Send back {reader}'s {review.reading.title}"
    on.click={@is_asking = true}
  >
    "Send back"
  </button>
  if @is_asking {
    <dialog.Dialog aria-label="Send a book back" on.close={@is_asking = false}>
      <form on.submit={await Server.approvals.send_back(@decision.seen, form)}>
        if review.replaces is some(approved) {
          <h2>"Send back the change to “{approved.title}”?"</h2>
          <p>"The book will still count as it was approved."</p>
        } else {
          <h2>"Send back “{review.reading.title}”?"</h2>
        }
        <p class="muted">"Only {reader} will see your reason. They can then ask again."</p>
        <div><label>"Reason" <textarea name="reason" required autofocus></textarea></label></div>
        <footer>
          <button type="button" on.click={@is_asking = false}>"Cancel"</button>
          <button class="primary">"Send it back"</button>
        </footer>
      </form>
    </dialog.Dialog>
  }
}
