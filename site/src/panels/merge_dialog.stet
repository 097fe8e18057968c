// Asks whom to merge a neighbor into.
import widgets/menus
import widgets/toasts
import ../ledger
import ../rules/direction { isolated }
import ../rules/refusal { Problem }
import ../rules/target { Seen }
import ../words
import ./form_dialog { FormDialog }
import ./lookout { Lookout }
import ./name_tag { NameTag }

pub view MergeDialog(stray: Seen, on.close) {
  var picked: Seen? = none
  var refusal: Text? = none
  var is_off = false

  live have_favors_between = @picked is some(kept)
    and not ledger.street.favors_between(stray.neighbor, kept.neighbor).is_empty()

  fn call_off() {
    (@is_off, @refusal) = (true, words.changed_meanwhile(stray.name))
  }

  // Another can be picked, unless the whole merge is off.
  fn drop_pick(kept: Seen) {
    if not @is_off {
      (@picked, @refusal) = (none, words.changed_meanwhile(kept.name))
    }
  }

  fn submit() {
    merge(stray, @picked) catch problem {
      @refusal = problem.message
      return
    }

    on.close()
  }

  <Lookout concern={:merge([stray.neighbor])} on.gone={call_off()}/>
  if @picked is some(kept) {
    <Lookout key={kept.neighbor} concern={:merge([kept.neighbor])} on.gone={drop_pick(kept)}/>
  }
  <FormDialog
    class="merge"
    title="Merge {isolated(stray.name)} into another neighbor"
    label="Merge {isolated(stray.name)}"
    submit_label="Merge"
    can_submit={not @is_off}
    refusal={@refusal}
    on.submit={submit()}
    on.close={on.close()}
  >
    if not @is_off {
      <NeighborField stray={stray} picked={@picked} on.pick={(@picked, @refusal) = (value, none)}/>
      if not @have_favors_between {
        <p>{words.would_move(stray.name, ledger.street.count_favors(stray.neighbor))}</p>
      }
    }
  </FormDialog>
}

// The colors tell apart two names that look alike.
view NeighborField(stray: Seen, picked: Seen?, on.pick: Seen) {
  <div class="field">
    <label for="merge-into">"Into whom?"</label>
    <menus.Select id="merge-into">
      view label() {
        match picked {
          some(kept) => <NameTag neighbor={kept.neighbor} name={kept.name}/>
          none => "Pick a neighbor"
        }
      }
      for neighbor, name in ledger.street.names {
        if neighbor == stray.neighbor { continue }
        <menus.Option
          selected={picked?.neighbor == neighbor}
          on.click={on.pick(Seen { neighbor, name })}
        >
          <NameTag neighbor={neighbor} name={name}/>
        </menus.Option>
      }
    </menus.Select>
  </div>
}

fn merge(stray: Seen, picked: Seen?) fails Problem {
  kept = picked else fail Problem { message: "Say whom to merge them into." }
  moved = ledger.merge(stray, kept) catch refusal {
    if refusal != :favors_between { fail Problem { message: refusal.message } }
    between = ledger.street.favors_between(stray.neighbor, kept.neighbor)
    fail Problem { message: "{refusal.message} {words.whereabouts(between)}" }
  }

  toasts.show(words.merged(stray.name, kept.name, moved), kind: :success)
}
