// These read each line through `add_to`, to see the houses and favors that it makes.
import ./favor_list { BadLine, add_to }
import ./helpers { Count, Spelling, dated, undated }
import ./street { Street }

test "lines may use commas, semicolons or tabs, and leave out a count of one" {
  read = add_to(Street(), "Ada, Ben, 2\r\n\r\nben;Cleo\nCleo\tSmith, J\t\t\n\"Smith, J\",Ada,1")
  expect read.names.values() == ["Ada", "Ben", "Cleo", "Smith, J"]
  expect read.favors == undated("ab ab bc cd da")
}

test "a quoted name may have a space beside it or a semicolon in it, and a nickname keeps its quotes" {
  (line, helper, helped) = each(
    (`Ada, "Smith, J"`, "Ada", "Smith, J"),
    (`"Smith, J" , Ada`, "Smith, J", "Ada"),
    (`Ada,"Li; J"`, "Ada", "Li; J"),
    ("Rob \"Bob\" Li\tAda", `Rob "Bob" Li`, "Ada"),
  )
  expect add_to(Street(), line).names.values() == [helper, helped]
}

test "a tab that lines up a column after a comma is only a space" {
  read = add_to(Street(), each("Ada, Ben,\t3", "Ada,\tBen,\t3", "Ada, Ben, 3\t", "\tAda, Ben, 3"))
  expect read.names.values() == ["Ada", "Ben"] and read.favors == undated("ab ab ab")
}

test "a line that changes its separator before the count is refused" {
  expect add_to(Street(), each("Ada\tBen, 3", "Ada; Ben, 3", "Ada, Ben\t3")) fails BadLine { .. }
}

test "a name may be a house number, or end in one" {
  expect add_to(Street(), "Ada, 3\nAda, Ben 3").names.values() == ["Ada", "3", "Ben 3"]
}

test "a line may end with a date, and then a missing or empty count means once" {
  line = each(
    "Ada, Ben, 2024-02-29",
    "Ada\tBen\t\t2024-02-29",
    "Ada;Ben;;2024-02-29;",
    "Ada, Ben, 1, 2024-02-29",
  )
  expect add_to(Street(), line).favors == dated("2024-02-29", "ab")
}

test "only the lines that have a date are dated" {
  read = add_to(Street(), "Ada, Ben, 2, 2099-12-31\nAda, 3\nAda, Ben, 2000-01-01\nAda, 2026-03-14")
  expect read.names.values() == ["Ada", "Ben", "3", "2026-03-14"]
  expect read.favors
    == dated("2099-12-31", "ab ab") + undated("ac") + dated("2000-01-01", "ab") + undated("ad")
}

test "an impossible date, or one written another way, is refused as a date" {
  date = each(
    "2026-02-29",
    "2026-13-01",
    "1999-12-31",
    "2100-01-01",
    "3/4/2026",
    "4.3.26",
    "2026-3-14",
    "2026-03",
    "4 March 2026",
    "2026-03-14 09:00",
  )
  reason = "“{date}” isn't a day from 2000 to 2099, written like 2026-03-14."
  expect add_to(Street(), "Ada, Ben\nAda, Ben, {each("", "1, ")}{date}") fails BadLine {
    number: 2,
    reason,
  }
}

test "a date never ends up in a name because the line changed its separator" {
  start = each(
    "Ada; Ben, ",
    "Ada; Ben, 3, ",
    "Ada; Ben, 3; ",
    "Ada, Ben\t",
    "Ada, Ben, 3\t",
    "Ada, Ben\t\t",
  )
  line = start + each("2026-03-14", "2026-02-29", "3/4/2026", "4 Mar 2026")
  expect add_to(Street(), "Ada, Ben\n{line}") fails BadLine { number: 2, .. }
}

test "an address with several numbers is still a name, beside one that has a comma" {
  address = each("Flat 1-2-3", "1200 5th Ave", "12-14")
  expect add_to(Street(), "Smith, J\t{address}").names.values() == ["Smith, J", address]
}

table Glyph | text: Str {
  letter    | "é"
  space     | " "
  comma     | ","
  semicolon | ";"
  quote     | `"`
}

// Any name can go between quotation marks, with its own doubled.
test "a name that the form takes can be pasted in quotes, in either column" (glyphs: List<Glyph>) {
  (mark, gap) = (each(",", ";", "\t"), each("", " "))
  name = "Jo" + glyphs[..min(glyphs.size, 18)].map(glyph => glyph.text).join("")
  quoted = "{gap}\"{name.replace("\"", "\"\"")}\"{gap}"

  var entered = Street()
  _ = entered.record(name, "Ada", 1)
  _ = entered.record("Ada", name, 2)
  expect add_to(Street(), "{quoted}{mark}Ada\nAda{mark}{quoted}{mark}2") == entered
}

const gaps: List<Text> = [", ", ";", "\t", ",\t", "\t;"]

test "however a line mixes its separators, it's read as it was meant or else refused" (
  helper: Spelling,
  helped: Spelling,
  count: Count?,
) {
  set_time_limit(3m)
  (first_gap, second_gap) = (gaps[each(0..gaps.size)], gaps[each(0..gaps.size)])
  ending = count.map(number => "{second_gap}{number}") else ""
  line = "{each("", "\t")}{helper.cell}{first_gap}{helped.cell}{ending}{each("", "\t", ",", ";")}"
  pasted = add_to(Street(), line) catch _ { return }

  var entered = Street()
  _ = entered.record(helper.name, helped.name, count else 1)
  expect pasted == entered
}

test "a spreadsheet's row is read by its columns, and refused if it lacks a name" {
  (helper, helped) = (each("", "Ada", "Smith, J", "Li; J"), each("", "Ben", "Ito, K", "Wu; K"))
  row = "{helper}\t{helped}{each("", "\t", "\t1")}"
  if helper != "" and helped != "" {
    expect add_to(Street(), row).names.values() == [helper, helped]
  } else if not row.is_blank() {
    expect add_to(Street(), row) fails BadLine { .. }
  }
}

test "however a dated line mixes its separators, it's read as it was meant or else refused" (
  helper: Spelling,
  helped: Spelling,
  count: Count?,
) {
  set_time_limit(3m)
  var line = "{helper.cell}{gaps[each(0..gaps.size)]}{helped.cell}"
  if count is some(number) { line += "{gaps[each(0..gaps.size)]}{number}" }
  pasted = add_to(Street(), "{line}{gaps[each(0..gaps.size)]}2026-03-14") catch _ { return }

  var entered = Street()
  _ = entered.record(helper.name, helped.name, count else 1, day: helpers.day("2026-03-14"))
  expect pasted == entered
}

test "a count or a date doesn't become part of a name, and the refusal points to quotes" {
  line = each(
    "Ada; Ben, 3, March 14",
    "Ada; Ben, March 14",
    "Ada; Ben, 14/3",
    "Ada, Ben, 3; Cleo, Dev, 2",
    "Ada\tBen, 3, 14.03.",
    "Ada; Oak St, 12",
  )
  expect refusal_of("Uma, Vic\n{line}") is some(bad)
    and bad.number == 2
    and bad.reason.contains("Quotes keep such a name")
}

fn refusal_of(list: Str) -> BadLine? {
  _ = add_to(Street(), list) catch bad { return bad }
  none
}

test "a line with two mistakes is refused for the one that's checked first" {
  (line, reason) = each(
    (`Ada; "Oak St, 12; 0`, "It has a stray quotation mark."),
    ("Ada; Oak St, 12", "It mixes tabs, commas or semicolons."),
    ("Ada; Oak St, 12; 0", "A name has a digit after a comma or a semicolon"),
    ("Ada, Ben, 0, 2026-02-30", "“0” isn't a number from 1 to 999."),
    ("Ada, ada, 1, 2026-02-30", "“2026-02-30” isn't a day from 2000 to 2099"),
  )
  expect refusal_of(line) is some(bad) and bad.reason.starts_with(reason)
}

test "a name may have a digit before its comma, or anywhere if it's in quotes" {
  read = add_to(Street(), "Smith, J; Ada; 2\nFlat 2, Oak St; Ada\nAda; \"Oak St, 12\"")
  expect read.names.values() == ["Smith, J", "Ada", "Flat 2, Oak St", "Oak St, 12"]
  expect read.favors == undated("ab ab cb bd")
}

test "however a date is written, neither it nor the count is ever read into the second name" {
  date = each("March 14", "14 Mar", "14/3", "14.03.", "3-14", "the 14th", "١٤/٣", `"March 14"`)
  count = each("", "3{gaps[each(0..gaps.size)]}")
  line =
    "Ada{gaps[each(0..gaps.size)]}{each("Ben", `"Ben"`)}{gaps[each(0..gaps.size)]}{count}{date}"
  pasted = add_to(Street(), line) catch _ { return }

  // A line such as "Ada, Ben; March 14" has two sound names, which is the limit in README.md.
  expect not pasted.name(1).contains("Ben")
}

table Piece | text: Str | is_mark: Bool | is_digit: Bool {
  letter    | "é"       | false         | false
  space     | " "       | false         | false
  comma     | ","       | true          | false
  semicolon | ";"       | true          | false
  digit     | "7"       | false         | true
  arabic    | "٣"       | false         | true
  nickname  | `"B"`     | false         | false
  aside     | `"B, 7"`  | true          | true
}

// The other name's commas keep the line from being refused for mixing its separators.
test "a name needs quotes just if a digit comes after a comma or a semicolon in it" (
  drawn: List<Piece>,
) {
  pieces = drawn[..min(drawn.size, 5)]
  name = "J{pieces.map(piece => piece.text).join("")}o"
  if name.char_count() > 20 { return }
  first_mark = pieces.find_where(piece => piece.is_mark) else pieces.size
  needs_quotes = pieces[first_mark..].any(piece => piece.is_digit)

  is_quoted = each(false, true)
  cell = if is_quoted { "\"{name.replace("\"", "\"\"")}\"" } else { name }
  (helper, helped, line) =
    each((name, "A, B, C, D", "{cell}\tA, B, C, D"), ("A, B, C, D", name, "A, B, C, D\t{cell}\t1"))
  if needs_quotes and not is_quoted {
    expect refusal_of(line)?.reason.contains("Quotes keep such a name") == true
  } else {
    var entered = Street()
    _ = entered.record(helper, helped, 1)
    expect add_to(Street(), line) == entered
  }
}

// README.md gives these as the rule's limit.
expect add_to(Street(), "Ada; Ben, twice").names.values() == ["Ada", "Ben, twice"]
expect add_to(Street(), "Ada, Ben; March 14").names.values() == ["Ada, Ben", "March 14"]
