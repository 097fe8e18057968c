// Where someone enters who helped whom, and how many times.
import icons { Icon }
import locale
import widgets/combobox { Combobox }
import ../ledger
import ../rules/direction { isolated }
import ../rules/names { likeness }
import ../rules/period { max_beads }
import ../rules/street { Times }
import ../words
import ./date_field { DateField, entered_day }
import ./news

pub view FavorForm() {
  var giver = ""
  var receiver = ""
  var count = "1"
  var today = locale.local_date(Clock.now())
  var problem = ""

  fn submit() {
    @problem = hang(@giver, @receiver, @count) else ""
    if not @problem.is_empty() { return }
    (@giver, @receiver, @count) = ("", "", "1")
    Window.focus("helper")
  }

  <form aria-label="Hang a favor" novalidate on.submit={submit()} on.input={@problem = ""}>
    <div class="pair">
      <NameField id="helper" label="Who helped?" name={edit @giver}/>
      <NameField id="helped" label="Helped whom?" name={edit @receiver}/>
    </div>
    <div class="pair">
      <label>
        "How many times?" <input inputmode="numeric" autocomplete="off" value={edit @count}/>
      </label>
      <label>"When?" <DateField id="when" start={@today}/></label>
    </div>
    <button><Icon name={icons.plus}/>"Hang it up"</button>
    if not @problem.is_empty() { <p class="danger" role="alert">{@problem}</p> }
  </form>
}

// Returns what's wrong with the form, if anything is.
fn hang(giver: Str, receiver: Str, count: Str) -> Text? {
  if giver.is_blank() { return "Say who helped." }
  if receiver.is_blank() { return "Say whom they helped." }
  times = Times.of(count.trim().to_int() else 0) else return "Give a number from 1 to {max_beads}."
  day = entered_day("when") catch refusal { return refusal.message }
  favor = ledger.record(giver, receiver, times, day) catch refusal { return refusal.message }

  deed = "{words.deed(favor, ledger.street)} {words.times(times)}."
  news.announce(deed, List.filled(times, favor.on(day)))
  none
}

// It suggests the neighbors who already live here, and takes any other name too.
view NameField(id: HtmlName, label: Str, edit name: Text) {
  live typed = likeness(@name)
  live matches = ledger.street.names.values().filter(known => likeness(known).contains(@typed))

  <div class="field">
    <label for={id}>{label}</label>
    <Combobox
      id={id}
      placeholder="Any name"
      text={@name}
      options={@matches}
      no_options=""
      on.input={@name = value}
      on.pick={@name = value}
    >
      view row(known) { {isolated(known)} }
    </Combobox>
  </div>
}
