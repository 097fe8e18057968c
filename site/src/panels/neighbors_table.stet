// What each neighbor gave and received: in the period, on the strings that still hang, and ever.
import fields
import icons { Icon }
import extra/data_table { column }
import widgets/menus { Menu, MenuItem }
import widgets/toasts
import ../ledger
import ../motion
import ../rules/direction { isolated }
import ../rules/favor { Neighbor }
import ../rules/figures { Standing }
import ../rules/target { Seen }
import ../spotlight
import ../words
import ./lookout { Lookout }
import ./merge_dialog { MergeDialog }
import ./name_tag { NameTag }
import ./rename_dialog { RenameDialog }

data Row { neighbor: Neighbor, name: Text, standing: Standing, balance: Int, all_time: Int }
Row is fields.Fields

pub view NeighborsTable() {
  var renaming: Row? = none
  var merging: Seen? = none

  live rows = ledger.street.names.map((neighbor, name) => {
    standing = figures.standing(ledger.plan, motion.lifted, neighbor)
    Row {
      neighbor,
      name,
      standing,
      balance: standing.gave_hanging - standing.received_hanging,
      all_time: figures.all_time_balance(ledger.street.favors, neighbor),
    }
  })

  live columns = [
    column("name", "Neighbor"),
    column("standing.gave", "Gave"),
    column("standing.received", "Received"),
    column("standing.gave_hanging", "Gave, on strings"),
    column("standing.received_hanging", "Received, on strings"),
    column("balance", "Gave − received"),
    column("all_time", "Gave − received, all time"),
    data_table.actions_column("Change"),
  ]
  live listing = data_table.table(@rows, row => "{row.neighbor}", @columns)

  <p class="muted">
    "A necklace lifts as many favors that someone gave as they received, so “Gave − received” never moves."
  </p>
  <data_table.Table
    table={@listing}
    class="figures"
    label="Neighbors"
    empty="Neighbors move in with their first favor."
  >
    view cell(row, field) {
      match field {
        "name" => <NameTag neighbor={row.neighbor} name={row.name}/>
        "balance" => <strong class="balance">{words.signed(row.balance)}</strong>
        "all_time" => "{words.signed(row.all_time)}"
        "actions" => <Changes
          row={row}
          on.rename={@renaming = row}
          on.merge={@merging = Seen { neighbor: row.neighbor, name: row.name }}
        />
        else => "{@listing.cell_text(row, field)}"
      }
    }
  </data_table.Table>

  if @renaming is some(row) {
    <RenameDialog neighbor={row.neighbor} name={row.name} on.close={@renaming = none}/>
  }

  if @merging is some(stray) { <MergeDialog stray={stray} on.close={@merging = none}/> }
}

view Changes(row: Row, on.rename, on.merge) {
  <Menu class="ghost icon small" aria-label="Change {isolated(row.name)}">
    view label() { <Icon name={icons.ellipsis}/> }
    <Lookout concern={:neighbor(row.neighbor)} on.gone={menus.close_menu()}/>
    <MenuItem on.click={spotlight.bring_into_view(:neighbor(row.neighbor))}>
      "Show in the picture"
    </MenuItem>
    <MenuItem on.click={on.rename()}>"Rename"</MenuItem>
    if ledger.street.names.size > 1 {
      <MenuItem on.click={on.merge()}>"Merge into another neighbor"</MenuItem>
    }
    <MenuItem on.click={move_out(row)}>"Remove, with their favors"</MenuItem>
  </Menu>
}

fn move_out(row: Row) {
  count = ledger.move_out(row.neighbor) catch refusal { return toasts.show(refusal.message) }
  toasts.show("Removed {isolated(row.name)}, and {words.favors(count)}.")
}
