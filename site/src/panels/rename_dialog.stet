// Gives a neighbor a new name. Its refusal stays on show while another is typed.
import ../ledger
import ../rules/direction { isolated }
import ../rules/favor { Neighbor }
import ./form_dialog { FormDialog }
import ./lookout { Lookout }

pub view RenameDialog(neighbor: Neighbor, name: Str, on.close) {
  var typed: Text = name
  var refusal: Text? = none

  fn submit() {
    ledger.rename(neighbor, @typed) catch problem {
      @refusal = problem.message
      return
    }

    on.close()
  }

  <Lookout concern={:neighbor(neighbor)} on.gone={on.close()}/>
  <FormDialog
    title="Rename {isolated(name)}"
    submit_label="Save"
    refusal={@refusal}
    on.submit={submit()}
    on.close={on.close()}
  >
    <label>"New name" <input autofocus autocomplete="off" value={edit @typed}/></label>
  </FormDialog>
}
