// The period's favors, day by day, with a button to change each row's date.
import fields
import icons { Icon }
import extra/data_table { column }
import ../ledger
import ../rules/diary
import ../rules/favor { Day, Favor }
import ../words
import ./name_tag { NameTag }
import ./redate_dialog { RedateDialog }

data Row { day: Day?, favor: Favor, giver: Text, receiver: Text, times: Int }
Row is fields.Fields

fn Row.id(self) -> Text { "{words.day(@day)}-{@favor.helper}-{@favor.helped}" }

pub view DiaryTable() {
  var redating: Row? = none

  live rows = diary.rows(ledger.period.select(ledger.street.favors)).map(row => Row {
    day: row.favor.day,
    favor: row.favor.bead(),
    giver: ledger.street.name(row.favor.helper),
    receiver: ledger.street.name(row.favor.helped),
    times: row.times,
  })

  live columns = [
    column("day", "Day", searchable: false),
    column("giver", "Helper"),
    column("receiver", "Helped"),
    column("times", "Favors"),
    data_table.actions_column("Change"),
  ]
  live listing = data_table.table(@rows, row => row.id(), @columns)

  <data_table.Search table={@listing} label="Search by name"/>
  <data_table.Table table={@listing} label="Days" empty="Hang a favor, and its day is listed here.">
    view cell(row, field) {
      match field {
        "day" => "{words.day(row.day)}"
        "giver" => <NameTag neighbor={row.favor.helper} name={row.giver}/>
        "receiver" => <NameTag neighbor={row.favor.helped} name={row.receiver}/>
        "actions" => <DateButton row={row} on.click={@redating = row}/>
        else => "{@listing.cell_text(row, field)}"
      }
    }
  </data_table.Table>
  <data_table.Footer table={@listing}/>

  if @redating is some(row) {
    <RedateDialog
      row={row.favor.on(row.day)}
      giver={row.giver}
      receiver={row.receiver}
      on.close={@redating = none}
    />
  }
}

view DateButton(row: Row, ...button) {
  <button
    class="ghost icon small"
    aria-label="Change the date {words.between(row.giver, row.receiver)}, {words.day(row.day)}"
    data-tip="Change the date"
    ...
  >
    <Icon name={icons.calendar}/>
  </button>
}
