// Names the period on show, and offers the others.
import icons { Icon }
import time { YearMonth }
import widgets/menus
import widgets/toasts
import ../ledger
import ../rules/period { offered }
import ../rules/refusal { Problem }
import ../words
import ./form_dialog { FormDialog }

pub view PeriodPicker() {
  var is_asking = false

  <div class="picker">
    <menus.Select id="period" aria-label="Period">
      view label() {
        <Icon name={icons.calendar}/>{words.title(ledger.period)}
      }
      <Picks/>
    </menus.Select>
    <button class="link" on.click={@is_asking = true}>"Several months"</button>
  </div>
  if @is_asking { <MonthsDialog on.close={@is_asking = false}/> }
}

view Picks() {
  for pick in offered(ledger.street.favors) key words.title(pick) {
    <menus.Option
      selected={pick == ledger.period}
      on.click={ledger.show(pick) catch problem { toasts.show(problem.message) }}
    >
      {words.title(pick)}
    </menus.Option>
  }
}

view MonthsDialog(on.close) {
  var first: YearMonth? = if ledger.period is :months(shown, _) { shown } else { none }
  var last: YearMonth? = if ledger.period is :months(_, shown) { shown } else { none }
  var refusal: Text? = none

  fn submit() {
    show_months(@first, @last) catch problem {
      @refusal = problem.message
      return
    }

    on.close()
  }

  <FormDialog
    title="Show several months"
    submit_label="Show them"
    refusal={@refusal}
    on.input={@refusal = none}
    on.submit={submit()}
    on.close={on.close()}
  >
    <label>
      "First month" <input type="month" autofocus placeholder="2025-12" value={edit @first}/>
    </label>
    <label>"Last month" <input type="month" placeholder="2026-02" value={edit @last}/></label>
  </FormDialog>
}

fn show_months(first: YearMonth?, last: YearMonth?) fails Problem {
  (some(from), some(to)) = (first, last)
    else fail Problem { message: "Give a first month and a last." }
  if to < from {
    fail Problem { message: "The last month can’t come before the first." }
  }

  ledger.show(:months(from, to))
}
