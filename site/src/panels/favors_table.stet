// Every string, with where its beads are now, and buttons to correct it.
import fields
import icons { Icon }
import extra/data_table { column }
import widgets/toasts
import ../ledger
import ../motion
import ../rules/favor { Favor }
import ../rules/figures
import ../rules/lifting { distinct }
import ../words
import ./name_tag { NameTag }

data Row { favor: Favor, giver: Text, receiver: Text, tally: figures.Tally }
Row is fields.Fields

fn Row.between(self) -> Text { words.between(@giver, @receiver) }

pub view FavorsTable() {
  live rows = distinct(ledger.plan.strings[0]).map(favor => Row {
    favor,
    giver: ledger.street.name(favor.helper),
    receiver: ledger.street.name(favor.helped),
    tally: figures.tally(ledger.plan, motion.lifted, favor),
  })

  live columns = [
    column("giver", "Helper"),
    column("receiver", "Helped"),
    column("tally.times", "Favors"),
    column("tally.in_necklaces", "In necklaces"),
    column("tally.hanging", "On the string"),
    column("actions", "Change", numeric: true, has_data: false),
  ]
  live listing = data_table.table(@rows, row => "{row.favor.helper}-{row.favor.helped}", @columns)

  <data_table.Search table={@listing} label="Search by name"/>
  <data_table.Table table={@listing} label="Favors" empty="Hang a favor, and it’s listed here.">
    view cell(row, field) {
      match field {
        "giver" => <NameTag neighbor={row.favor.helper} name={row.giver}/>
        "receiver" => <NameTag neighbor={row.favor.helped} name={row.receiver}/>
        "actions" => <Corrections row={row}/>
        else => "{@listing.cell_text(row, field)}"
      }
    }
  </data_table.Table>
  <data_table.Footer table={@listing}/>
}

view Corrections(row: Row) {
  live between = row.between()

  <button
    class="ghost icon small"
    aria-label="One fewer {@between}"
    data-tip="One fewer"
    on.click={take_back(row)}
    disabled={row.tally.times == 1}
  >
    <Icon name={icons.minus}/>
  </button>
  <button
    class="ghost icon small"
    aria-label="One more {@between}"
    data-tip="One more"
    on.click={add_one(row)}
  >
    <Icon name={icons.plus}/>
  </button>
  <button
    class="ghost icon small"
    aria-label="Remove all {@between}"
    data-tip="Remove them all"
    on.click={remove_all(row)}
  >
    <Icon name={icons.scissors}/>
  </button>
}

fn take_back(row: Row) {
  ledger.take_back(row.favor, ledger.period) catch refusal { toasts.show(refusal.message) }
}

fn add_one(row: Row) {
  ledger.add_one(row.favor, ledger.period) catch refusal { toasts.show(refusal.message) }
}

fn remove_all(row: Row) {
  ledger.cut_string(row.favor, ledger.period) catch refusal { return toasts.show(refusal.message) }
  toasts.show("Removed {words.favors(row.tally.times)} {row.between()}.")
}
