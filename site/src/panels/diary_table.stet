// The period's favors, day by day.
import fields
import extra/data_table { column }
import ../ledger
import ../rules/diary
import ../rules/favor { Day, Favor }
import ../words
import ./name_tag { NameTag }

data Row { day: Day?, favor: Favor, giver: Text, receiver: Text, times: Int }
Row is fields.Fields

fn Row.id(self) -> Text { "{words.day(@day)}-{@favor.helper}-{@favor.helped}" }

pub view DiaryTable() {
  live rows = diary.rows(ledger.period.select(ledger.street.favors)).map(row => Row {
    day: row.favor.day,
    favor: row.favor.bead(),
    giver: ledger.street.name(row.favor.helper),
    receiver: ledger.street.name(row.favor.helped),
    times: row.times,
  })

  live columns = [
    column("day", "Day", searchable: false),
    column("giver", "Helper"),
    column("receiver", "Helped"),
    column("times", "Favors"),
  ]
  live listing = data_table.table(@rows, row => row.id(), @columns)

  <data_table.Search table={@listing} label="Search by name"/>
  <data_table.Table table={@listing} label="Days" empty="Hang a favor, and its day is listed here.">
    view cell(row, field) {
      match field {
        "day" => "{words.day(row.day)}"
        "giver" => <NameTag neighbor={row.favor.helper} name={row.giver}/>
        "receiver" => <NameTag neighbor={row.favor.helped} name={row.receiver}/>
        else => "{@listing.cell_text(row, field)}"
      }
    }
  </data_table.Table>
  <data_table.Footer table={@listing}/>
}
