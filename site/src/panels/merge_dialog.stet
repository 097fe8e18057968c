// Asks whom to merge a neighbor into.
import widgets/dialog { Dialog }
import widgets/menus
import widgets/toasts
import ../ledger
import ../rules/direction { isolated }
import ../rules/target { Seen }
import ../words
import ./lookout { Lookout }
import ./name_tag { NameTag }

pub view MergeDialog(stray: Seen, on.close) {
  var picked: Seen? = none
  var problem = ""
  var is_off = false

  live have_favors_between = @picked is some(kept)
    and not ledger.street.favors_between(stray.neighbor, kept.neighbor).is_empty()

  fn call_off() {
    (@is_off, @problem) = (true, words.changed_meanwhile(stray.name))
  }

  // Another can be picked, unless the whole merge is off.
  fn drop_pick(kept: Seen) {
    if not @is_off {
      (@picked, @problem) = (none, words.changed_meanwhile(kept.name))
    }
  }

  fn submit() {
    @problem = merge(stray, @picked) else ""
    if @problem.is_empty() { on.close() }
  }

  <Lookout concern={:merge([stray.neighbor])} on.gone={call_off()}/>
  if @picked is some(kept) {
    <Lookout key={kept.neighbor} concern={:merge([kept.neighbor])} on.gone={drop_pick(kept)}/>
  }
  <Dialog aria-label="Merge {isolated(stray.name)}" on.close={on.close()}>
    <form on.submit={submit()}>
      <h2>"Merge {isolated(stray.name)} into another neighbor"</h2>
      if not @is_off {
        <NeighborField stray={stray} picked={@picked} on.pick={(@picked, @problem) = (value, "")}/>
        if not @have_favors_between {
          <p>{words.would_move(stray.name, ledger.street.count_favors(stray.neighbor))}</p>
        }
      }
      if not @problem.is_empty() { <p class="danger" role="alert">{@problem}</p> }
      <footer>
        <button type="button" on.click={on.close()}>"Cancel"</button>
        <button class="primary" disabled={@is_off}>"Merge"</button>
      </footer>
    </form>
  </Dialog>
}

// The colors tell apart two names that look alike.
view NeighborField(stray: Seen, picked: Seen?, on.pick: Seen) {
  <div class="field">
    <label for="merge-into">"Into whom?"</label>
    <menus.Select id="merge-into">
      view label() {
        match picked {
          some(kept) => <NameTag neighbor={kept.neighbor} name={kept.name}/>
          none => "Pick a neighbor"
        }
      }
      for neighbor, name in ledger.street.names {
        if neighbor == stray.neighbor { continue }
        <menus.Option
          selected={picked?.neighbor == neighbor}
          on.click={on.pick(Seen { neighbor, name })}
        >
          <NameTag neighbor={neighbor} name={name}/>
        </menus.Option>
      }
    </menus.Select>
  </div>
}

// Returns why they can't be merged, if they can't.
fn merge(stray: Seen, picked: Seen?) -> Text? {
  kept = picked else return "Say whom to merge them into."
  moved = ledger.merge(stray, kept) catch refusal {
    if refusal != :favors_between { return refusal.message }
    between = ledger.street.favors_between(stray.neighbor, kept.neighbor)
    return "{refusal.message} {words.whereabouts(between)}"
  }

  toasts.show(words.merged(stray.name, kept.name, moved), kind: :success)
  none
}
