// Changes, gives or clears the date of one of the Diary's rows.
import widgets/dialog { Dialog }
import ../ledger
import ../rules/favor { DatedFavor, Day }
import ../rules/refusal { Refusal }
import ../words
import ./date_field { DateField, entered_day }
import ./lookout { Lookout }
import ./news

pub view RedateDialog(row: DatedFavor, giver: Str, receiver: Str, on.close) {
  var problem = ""
  var is_off = false

  fn call_off() { (@is_off, @problem) = (true, Refusal.gone.message) }

  fn submit() {
    save(entered_day("new-date")) catch refusal { @problem = refusal.message }
  }

  fn save(day: Day?) {
    if @is_off { return call_off() }
    moved = ledger.redate(row, day) catch refusal {
      @problem = refusal.message
      return
    }

    news.announce(words.redated(moved[0].day), moved)
    on.close()
  }

  <Lookout concern={:row(row)} on.gone={call_off()}/>
  <Dialog aria-label="Change a date" on.close={on.close()}>
    <form novalidate on.submit={submit()} on.input={@problem = ""}>
      <h2>"Favors {words.between(giver, receiver)}"</h2>
      <label>"New date" <DateField id="new-date" start={row.day} autofocus/></label>
      if not @problem.is_empty() { <p class="danger" role="alert">{@problem}</p> }
      <footer>
        if row.day is not none {
          <button type="button" class="ghost" on.click={save(none)}>"Clear the date"</button>
        }
        <button type="button" on.click={on.close()}>"Cancel"</button>
        <button class="primary">"Save"</button>
      </footer>
    </form>
  </Dialog>
}
