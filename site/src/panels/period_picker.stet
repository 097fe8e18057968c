// Names the period on show, and offers the others.
import icons { Icon }
import time { YearMonth }
import widgets/dialog { Dialog }
import widgets/menus
import widgets/toasts
import ../ledger
import ../rules/period { Period, offered }
import ../words

pub view PeriodPicker() {
  var is_asking = false

  <div class="picker">
    <menus.Select id="period" aria-label="Period">
      view label() {
        <Icon name={icons.calendar}/>{words.title(ledger.period)}
      }
      <Picks/>
    </menus.Select>
    <button class="link" on.click={@is_asking = true}>"Several months"</button>
  </div>
  if @is_asking { <MonthsDialog on.close={@is_asking = false}/> }
}

view Picks() {
  for pick in offered(ledger.street.favors) key words.title(pick) {
    <menus.Option
      selected={pick == ledger.period}
      on.click={if show(pick) is some(reason) { toasts.show(reason) }}
    >
      {words.title(pick)}
    </menus.Option>
  }
}

view MonthsDialog(on.close) {
  var first: YearMonth? = if ledger.period is :months(shown, _) { shown } else { none }
  var last: YearMonth? = if ledger.period is :months(_, shown) { shown } else { none }
  var problem = ""

  fn submit() {
    @problem = show_months(@first, @last) else ""
    if @problem.is_empty() { on.close() }
  }

  <Dialog aria-label="Show several months" on.close={on.close()}>
    <form on.submit={submit()} on.input={@problem = ""}>
      <h2>"Show several months"</h2>
      <label>
        "First month" <input type="month" autofocus placeholder="2025-12" value={edit @first}/>
      </label>
      <label>"Last month" <input type="month" placeholder="2026-02" value={edit @last}/></label>
      if not @problem.is_empty() { <p class="danger" role="alert">{@problem}</p> }
      <footer>
        <button type="button" on.click={on.close()}>"Cancel"</button>
        <button class="primary">"Show them"</button>
      </footer>
    </form>
  </Dialog>
}

// Returns why they can't be shown, if they can't.
fn show_months(first: YearMonth?, last: YearMonth?) -> Text? {
  (some(from), some(to)) = (first, last) else return "Give a first month and a last."
  if to < from { return "The last month can’t come before the first." }
  show(:months(from, to))
}

fn show(wanted: Period) -> Text? {
  if ledger.show(wanted) { none } else { words.too_large(wanted, ledger.street) }
}
