// Packs a street into text that fits in a link, so that sharing needs no server.
import codec
import json { Json }
import ./diary
import ./favor { DatedFavor, Day, Neighbor }
import ./street { Street, Times }

type Strings = List<(Neighbor, Neighbor, Times)>

// `strings` has the undated favors. A street with no others has no `days`, and so it has the same
// link as it did before there were dates.
data Packed { names: Map<Neighbor, Text>, strings: Strings, days: Map<Day, Strings>? = none }
Packed is Json

pub fn write(shared: Street) -> Text {
  var strings: Strings = [], days = Map<Day, Strings>()
  for row in diary.rows(shared.favors) {
    string = (row.favor.helper, row.favor.helped, Times(row.times))
    if row.favor.day is some(day) {
      days.get_or_insert(day, []).push(string)
    } else {
      strings.push(string)
    }
  }

  packed = Packed { names: shared.names, strings, days: if days.is_empty() { none } else { days } }
  codec.base64_url(json.encode(packed))
}

// Anyone can write a link, so its street has to pass the same checks as one that's typed in.
pub fn read_street(text: Str) -> Street? {
  bytes = try codec.from_base64_exact(text, codec.base64_url_safe)
  packed = try json.try_decode<Packed>(try bytes.utf8())
  var rows = unpack(packed.strings, none)
  for day, strings in packed.days else Map() { rows += unpack(strings, day) }
  Street.rebuild(packed.names, rows) catch _ { none }
}

fn unpack(strings: Strings, day: Day?) -> List<(DatedFavor, Times)> {
  strings.map(((helper, helped, times)) => (DatedFavor { day, helper, helped }, times))
}
