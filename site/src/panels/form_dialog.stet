// The frame of every dialog that asks for something and may refuse it.
//
// Each such dialog has one `submit`, which catches the failure of what it tries, keeps the words as
// its `refusal`, and otherwise closes. When a refusal goes away is up to the dialog: those that
// pass `on.input` drop it as soon as a field is edited.
import widgets/dialog { Dialog }

// `label` is the dialog's name for a screen reader, if that's not its title.
pub view FormDialog(
  title: Str,
  label: Str? = none,
  submit_label: Str,
  can_submit: Bool = true,
  refusal: Str?,
  children: view(),
  other_buttons: view(),
  on.close,
  ...form,
) {
  <Dialog aria-label={label else title} on.close={on.close()}>
    <form ...>
      <h2>{title}</h2>
      children()
      if refusal is some(reason) { <p class="danger" role="alert">{reason}</p> }
      <footer>
        other_buttons()
        <button type="button" on.click={on.close()}>"Cancel"</button>
        <button class="primary" disabled={not can_submit}>{submit_label}</button>
      </footer>
    </form>
  </Dialog>
}
