// Changes, gives or clears the date of one of the Diary's rows.
import ../ledger
import ../rules/favor { DatedFavor }
import ../rules/refusal { Refusal }
import ../words
import ./date_field { DateField, entered_day }
import ./form_dialog { FormDialog }
import ./lookout { Lookout }
import ./news

pub view RedateDialog(row: DatedFavor, giver: Str, receiver: Str, on.close) {
  var refusal: Text? = none
  var is_off = false

  fn call_off() { (@is_off, @refusal) = (true, Refusal.gone.message) }

  fn submit(is_clearing: Bool = false) {
    move_row(is_clearing) catch problem {
      @refusal = problem.message
      return
    }

    on.close()
  }

  fn move_row(is_clearing: Bool) {
    day = if is_clearing { none } else { entered_day("new-date") }
    if @is_off { fail Refusal.gone }
    news.announce(words.redated(day), ledger.redate(row, day))
  }

  <Lookout concern={:row(row)} on.gone={call_off()}/>

  // With `novalidate`, a mistyped date gets the page's reason, and not the browser's.
  <FormDialog
    title="Favors {words.between(giver, receiver)}"
    label="Change a date"
    submit_label="Save"
    refusal={@refusal}
    novalidate
    on.input={@refusal = none}
    on.submit={submit()}
    on.close={on.close()}
  >
    <label>"New date" <DateField id="new-date" start={row.day} autofocus/></label>
    view other_buttons() {
      if row.day is not none {
        <button type="button" class="ghost" on.click={submit(is_clearing: true)}>
          "Clear the date"
        </button>
      }
    }
  </FormDialog>
}
