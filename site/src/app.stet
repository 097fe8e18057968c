import widgets/dialog
import widgets/toasts
import widgets/tooltips
import ./panels/books { Books }
import ./panels/favor_form { FavorForm }
import ./panels/list_dialog { ListButton }
import ./panels/necklace_list { NecklaceList }
import ./panels/theater { Theater }
import ./panels/toolbar { Toolbar }
import ./panels/undo_buttons

view Page() {
  <main class="dark" on.keydown={undo_buttons.hear_key(event)}>
    <header>
      <hgroup>
        <h1>"Favors " <em>"Come Back Around"</em></h1>
        <p>
          "Hang your street’s good turns as beads, and lift out the ones that came full circle."
        </p>
      </hgroup>
      <Toolbar/>
    </header>
    <div class="workbench">
      <Theater/>
      <aside>
        <section class="panel">
          <h2>"Hang a favor"</h2>
          <FavorForm/>
          <ListButton/>
        </section>
        <NecklaceList/>
      </aside>
      <Books/>
    </div>
    <dialog.ConfirmDialog/>
    <toasts.ToastList/>
    <tooltips.Tooltips/>
  </main>
}
