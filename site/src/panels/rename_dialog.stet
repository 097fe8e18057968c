import widgets/dialog { Dialog }
import ../ledger
import ../rules/direction { isolated }
import ../rules/favor { Neighbor }
import ./lookout { Lookout }

pub view RenameDialog(neighbor: Neighbor, name: Str, on.close) {
  var typed: Text = name
  var problem = ""

  fn save() {
    ledger.rename(neighbor, @typed) catch refusal {
      @problem = refusal.message
      return
    }

    on.close()
  }

  <Lookout concern={:neighbor(neighbor)} on.gone={on.close()}/>
  <Dialog aria-label="Rename {isolated(name)}" on.close={on.close()}>
    <form on.submit={save()}>
      <h2>"Rename {isolated(name)}"</h2>
      <label>"New name" <input autofocus autocomplete="off" value={edit @typed}/></label>
      if not @problem.is_empty() { <p class="danger" role="alert">{@problem}</p> }
      <footer>
        <button type="button" on.click={on.close()}>"Cancel"</button>
        <button class="primary">"Save"</button>
      </footer>
    </form>
  </Dialog>
}
