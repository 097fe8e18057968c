// Takes many favors at once, typed or pasted from a spreadsheet.
import widgets/dialog { Dialog }
import ../ledger
import ../words
import ./news

pub view ListButton() {
  var is_open = false
  var problem = ""

  // This outlasts the dialog, so that a stray click outside it doesn't lose a long list.
  var list = ""

  fn submit() {
    added = ledger.record_list(@list) catch bad {
      @problem = "Line {bad.number}: {bad.reason}"
      return
    }

    news.announce("Hung {words.favors(added.size)}.", added)
    (@is_open, @list) = (false, "")
  }

  <button class="link" on.click={@is_open = true}>"Or paste a whole list"</button>
  if @is_open {
    <Dialog aria-label="Paste a list" on.close={@is_open = false}>
      <form on.submit={submit()} on.input={@problem = ""}>
        <h2>"Paste a list"</h2>
        <p class="muted">
          "On each line, put who helped, whom they helped, how many times, and the date if you "
          "know it. "
          "Columns from a spreadsheet work too, without their headings."
        </p>
        <textarea
          aria-label="List of favors"
          autofocus
          rows="8"
          placeholder="Ada, Ben, 3, 2026-03-14\nBen, Cleo, 1"
          value={edit @list}
        ></textarea>
        if not @problem.is_empty() { <p class="danger" role="alert">{@problem}</p> }
        <footer>
          <button type="button" on.click={@is_open = false}>"Cancel"</button>
          <button class="primary" disabled={@list.is_blank()}>"Hang them up"</button>
        </footer>
      </form>
    </Dialog>
  }
}
