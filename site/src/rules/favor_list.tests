import ./helpers { Count, Spelling, When, undated }

test "a list is added to the favors that are there" {
  expect add_to(add_to(Street(), "Ada, Ben"), "Ben, Ada").favors == undated("ab ba")
}

test "a bad line is reported by its number, counting blank ones" {
  line = each(
    "Ada",
    "Ada, Ben, 0",
    "Ada, Ben, -1",
    "Ada, Ben, two",
    "Ada, Ben, 1, 2",
    "Ada, Ben, 2026-03-14, 2",
    "Ada, Ben, 1, 2026-03-14, 2",
    "Ada, Ben, 0, 2026-03-14",
    "Ada, , 2026-03-14",
    "Ada, Ben, 2026-03-14T09:00",
    "Ada, Ben, 1, 2026-03-14T09:00",
    "Ada, ada",
    ", Ben",
    "\"Ada, Ben",
    "Ada, Ben\"\tCleo",
    `Al "Bo, Jr" Li, 3`,
  )
  expect add_to(Street(), "Ada, Ben\n\n{line}") fails BadLine { number: 3, .. }
}

test "the first bad line is reported, whether it's refused or can't be read" {
  list = each("Ada, ada\nAda", "Ada\nAda, ada")
  expect add_to(Street(), list) fails BadLine { number: 1, .. }
}

test "a list may fill the street, and is refused at the line that overfills it" {
  expect add_to(Street(), "Ada, Ben, 998\nBen, Ada").favors.size == 999
  expect add_to(Street(), "Ada, Ben, 998\nBen, Ada\nBen, Ada") fails BadLine { number: 3, .. }

  pairs = List.filled_by(12, i => "Giver {i}, Taker {i}").join("\n")
  expect add_to(Street(), pairs).names.size == 24
  expect add_to(Street(), "{pairs}\nGiver 0, Zed") fails BadLine { number: 13, .. }
}

table Separator | mark: Str {
  comma         | ","
  semicolon     | ";"
  tab           | "\t"
}

data Row {
  helper: Spelling,
  helped: Spelling,
  count: Count?,
  when: When,
  separator: Separator,
  is_padded: Bool,
}

test "pasting a list does what entering its rows one by one does" (rows: List<Row>) {
  var entered = Street(), list = ""
  for i, row in rows {
    count = row.count.map(number => "{number}") else ""
    list += [row.helper.cell, row.helped.cell, count].join(row.separator.mark)
    if row.when != :no_date { list += row.separator.mark + row.when.written }
    list += if row.is_padded { "{row.separator.mark}\r\n" } else { "\n" }

    _ = entered.record(
      row.helper.name,
      row.helped.name,
      row.count else 1,
      day: row.when.day(),
    ) catch refusal {
      expect add_to(Street(), list) fails BadLine { number: i + 1, reason: refusal.message }
      return
    }

    pasted = add_to(Street(), list)
    expect pasted == entered and pasted.names.keys() == entered.names.keys()
  }
}
