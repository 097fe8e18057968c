// Changes, gives or clears the date of one of the Diary's rows.
import time
import widgets/dialog { Dialog }
import ../ledger
import ../rules/favor { DatedFavor }
import ../rules/street { day_of }
import ../words
import ./news

pub view RedateDialog(row: DatedFavor, giver: Str, receiver: Str, on.close) {
  var typed: time.Date? = row.day
  var problem = ""

  fn save(entered: time.Date?) {
    moved = ledger.redate(row, giver, receiver, day_of(entered)) catch refusal {
      @problem = refusal.message
      return
    }

    news.announce(words.redated(moved[0].day), moved)
    on.close()
  }

  <Dialog aria-label="Change a date" on.close={on.close()}>
    <form on.submit={save(@typed)} on.input={@problem = ""}>
      <h2>"Favors {words.between(giver, receiver)}"</h2>
      <label>"New date" <input type="date" autofocus value={edit @typed}/></label>
      if not @problem.is_empty() { <p class="danger" role="alert">{@problem}</p> }
      <footer>
        if row.day is not none {
          <button type="button" class="ghost" on.click={save(none)}>"Clear the date"</button>
        }
        <button type="button" on.click={on.close()}>"Cancel"</button>
        <button class="primary">"Save"</button>
      </footer>
    </form>
  </Dialog>
}
