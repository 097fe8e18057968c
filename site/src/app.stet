import widgets/dialog
import widgets/toasts
import widgets/tooltips
import ./ledger
import ./panels/books { Books }
import ./panels/favor_form { FavorForm }
import ./panels/list_dialog { ListButton }
import ./panels/necklace_list { NecklaceList }
import ./panels/theater { Theater }
import ./panels/toolbar { Toolbar }
import ./panels/undo_buttons

view Page() {
  <main class="dark" on.keydown={undo_buttons.hear_key(event)}>
    <header>
      <hgroup>
        <h1>"Favors " <em>"Come Back Around"</em></h1>
        <p>
          "Hang your street’s good turns as beads, and lift out the ones that came full circle."
        </p>
      </hgroup>
      <Toolbar/>
    </header>
    if ledger.is_unreadable {
      <p class="alert warning" role="alert">
        "The street that’s saved in this browser couldn’t be read, so this is an example."
      </p>
    }
    <div class="workbench">
      <Theater/>
      <aside>
        <section class="panel">
          <h2>"Hang a favor"</h2>
          <FavorForm/>
          <ListButton/>
        </section>
        <NecklaceList/>
      </aside>
      <Books/>
      <HowItWorks/>
    </div>
    <dialog.ConfirmDialog/>
    <toasts.ToastList/>
    <tooltips.Tooltips/>
  </main>
}

view HowItWorks() {
  <section class="panel guide">
    <h2>"How it works"</h2>
    <p>
      <strong>"Every favor is one bead. "</strong>
      "It’s always either on a string or in a necklace."
    </p>
    <p>
      <strong>"Short loops rise first. "</strong>
      "A necklace follows real favors from helper to helped, and takes a bead from each of its "
      "strings for as many times around as it can go."
    </p>
    <p>
      <strong>"Nobody’s balance moves. "</strong>
      "What you gave minus what you received is the same before and after. The strings that "
      "remain show where help flowed onward."
    </p>
    <p>
      <strong>"One period at a time. "</strong>
      "Pick a month, a season or a year above the picture, and only its favors are hung."
    </p>
    <p>"Your street is saved in this browser, and goes nowhere unless you share its link."</p>
  </section>
}
