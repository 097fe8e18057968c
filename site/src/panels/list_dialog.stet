// Takes many favors at once, typed or pasted from a spreadsheet.
import ../ledger
import ../words
import ./form_dialog { FormDialog }
import ./news

pub view ListButton() {
  var is_open = false

  // These outlast the dialog, so that a stray click outside it doesn't lose a long list.
  var list = ""
  var refusal: Text? = none

  fn submit() {
    added = ledger.record_list(@list) catch bad {
      @refusal = "Line {bad.number}: {bad.reason}"
      return
    }

    news.announce("Hung {words.favors(added.size)}.", added)
    (@is_open, @list) = (false, "")
  }

  <button class="link" on.click={@is_open = true}>"Or paste a whole list"</button>
  if @is_open {
    <FormDialog
      title="Paste a list"
      submit_label="Hang them up"
      can_submit={not @list.is_blank()}
      refusal={@refusal}
      on.input={@refusal = none}
      on.submit={submit()}
      on.close={@is_open = false}
    >
      <p class="muted">
        "On each line, put who helped, whom they helped, how many times, and the date if you "
        "know it. "
        "Columns from a spreadsheet work too, without their headings."
      </p>
      <textarea
        aria-label="List of favors"
        autofocus
        rows="8"
        placeholder="Ada, Ben, 3, 2026-03-14\nBen, Cleo, 1"
        value={edit @list}
      ></textarea>
    </FormDialog>
  }
}
