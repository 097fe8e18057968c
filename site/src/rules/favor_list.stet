// Reads a list of favors, as it's typed or pasted from a spreadsheet.
import csv
import time
import unicode
import ./direction { isolated }
import ./favor { Day }
import ./period { max_beads }
import ./street { Street, Times }

pub data BadLine { number: Int, reason: Text }

data Entry { helper: Text, helped: Text, times: Times, day: Day? }
type Line = blank | entry(Entry) | unreadable(reason: Text)

// Each line has a helper, whom they helped, how many times if it was more than once, and perhaps a
// date. Returns the street with all of those favors added.
pub fn add_to(before: Street, list: Str) -> Street fails BadLine {
  claim if succeeds { adds_just(read_lines(list), before, result) }

  record_lines(before, read_lines(list))
}

// The street has all that it had, and then each line's favors in turn, and no others. Nobody is
// renamed, and nobody moves in without a favor.
spec fn adds_just(lines: [Line], before: Street, after: Street) -> Bool {
  before.favors.is_prefix_of(after.favors)
    and after.favors.size == before.favors.size + lines.sum(bead_count)
    and (every i, line in lines {
      is_hung(line, after, before.favors.size + lines[..i].sum(bead_count))
    })
    and (every neighbor, name in before.names { after.names.get(neighbor) == name })
    and (every neighbor, _ in after.names {
      before.names.has(neighbor)
        or after.favors.any(favor => favor.helper == neighbor or favor.helped == neighbor)
    })
}

spec fn bead_count(line: Line) -> Int {
  if line is :entry(entry) { entry.times } else { 0 }
}

// The line's beads, which begin at `first`, go from its first name to its second, on its day.
spec fn is_hung(line: Line, on: Street, first: Int) -> Bool {
  :entry(entry) = line else return line is :blank
  0 <= first and first + entry.times <= on.favors.size and every i in first..first + entry.times {
    on.is_called(on.favors[i].helper, entry.helper)
      and on.is_called(on.favors[i].helped, entry.helped)
      and on.favors[i].day == entry.day
  }
}

fn record_lines(before: Street, lines: [Line]) -> Street fails BadLine {
  claim if succeeds { adds_just(lines, before, result) }

  var grown = before
  for index, line in lines {
    invariant adds_just(lines[..index], before, grown)

    record_line(edit grown, line) catch problem {
      fail BadLine { number: index + 1, reason: problem.reason }
    }
  }

  grown
}

type Problem { reason: Text }

fn record_line(edit grown: Street, line: Line) fails Problem {
  claim succeeds == match line {
    :blank => true
    :entry(entry) => (old grown).accepts(entry.helper, entry.helped, entry.times, entry.day)
    :unreadable(_) => false
  }

  match line {
    :blank => {}
    :entry(entry) => _ = grown.record(
      entry.helper,
      entry.helped,
      entry.times,
      day: entry.day,
    ) catch refusal {
      fail Problem { reason: refusal.message }
    }
    :unreadable(reason) => fail Problem { reason }
  }
}

fn read_lines(list: Str) -> List<Line> {
  list.lines().map(line => read_line(line) catch problem { Line.unreadable(problem.reason) })
}

fn read_line(line: Str) -> Line fails Problem {
  (helper, helped, count, date) = match cells(line) {
    [] => return :blank
    [first, second] => (first, second, "", "")
    [first, second, third] if looks_like_date(third) => (first, second, "", third)
    [first, second, third] => (first, second, third, "")
    [first, second, third, fourth] if not looks_like_date(third) => (first, second, third, fourth)
    else => fail Problem { reason: "Write it like this: Ada, Ben, 3, 2026-03-14" }
  }

  :entry(Entry { helper, helped, times: read_count(count), day: read_day(date) })
}

fn read_count(cell: Str) -> Times fails Problem {
  if cell.is_empty() { return 1 }
  Times.of(cell.to_int() else 0)
    else fail Problem { reason: "“{isolated(cell)}” isn't a number from 1 to {max_beads}." }
}

fn read_day(cell: Str) -> Day? fails Problem {
  if cell.is_empty() { return none }
  if time.Date.parse(cell) is some(date) and Day.of(date) is some(day) { return day }
  fail Problem {
    reason: "“{isolated(cell)}” isn't a day from 2000 to 2099, written like 2026-03-14.",
  }
}

// This takes in "3/4/26" and "4 March 2026" too, so that they're refused as dates, and can't pass
// for the end of a name. "Flat 1-2-3" isn't one.
fn looks_like_date(text: Str) -> Bool {
  lower = text.lower_ascii()
  has_month = time.month_names.any(month => lower.contains(month[..3].lower_ascii()))
  if lower.chars.any(c => c is 'a'..='z') and not has_month { return false }

  numbers = unicode.split_where(text, c => not c.is_digit()).filter(digits => not digits.is_empty())
  numbers.size >= 3 or (numbers.size == 2 and numbers.any(digits => digits.size == 4))
}

const stray_quote = "It has a stray quotation mark."
const quotes_keep = `Quotes keep such a name, as in "Oak St, 12".`
const leniency = csv.Leniency { quotes: :allow_stray, trim_around_quotes: true }

// A spreadsheet pads its rows with empty cells, which are left off.
fn cells(line: Str) -> List<Text> fails Problem {
  outline = mask_quotes(line, "x")
  separator = choose_separator(outline)
  rows = csv.rows(csv.repair(line, separator, leniency), separator) catch _ {
    fail Problem { reason: stray_quote }
  }

  var found: List<Text> = rows.flat_map(row => row.map(cell => Text(unicode.trim(cell))))

  // Quotes in the middle of a name don't keep it whole, so it may have been cut in two.
  if found.size > outline.split(separator).list().size { fail Problem { reason: stray_quote } }

  // The first two cells are names. One that's wholly in quotes is nothing but quotes once masked.
  for i, written in mask_quotes(line, `"`).split(separator).list() {
    if i >= min(found.size, 2) { break }
    is_quoted = unicode.trim(written).chars.all(c => c == '"')
    if not is_quoted { check_unquoted_name(found[i]) }
  }

  while found.last() == "" { _ = found.pop() }
  found
}

// In "Ada; Ben, March 14", the date would otherwise pass for the end of a name.
fn check_unquoted_name(name: Str) fails Problem {
  (_, from_mark) = unicode.split_prefix_where(name, c => c is not ',' | ';')
  if from_mark.chars.any(unicode.is_digit) {
    fail Problem {
      reason: "A name has a digit after a comma or a semicolon, which may be a count or a date. "
        + quotes_keep,
    }
  }
}

// A name may have a comma or a semicolon in it, so a line's strongest mark is its separator.
fn choose_separator(outline: Str) -> csv.Separator fails Problem {
  pieces = split_trimmed(outline, is_mark).filter(piece => not piece.is_empty())

  // A tab beside another mark, or at either end, only lines things up. But "Smith, J" and a tab may
  // be a spreadsheet's row with a name missing.
  has_columns = split_trimmed(outline, c => c is ',' | ';').any(part => part.has('\t'))
    or (pieces.size < 3 and (outline.starts_with("\t") or outline.ends_with("\t")))
  separator: csv.Separator = if has_columns { '\t' } else if outline.has(';') { ';' } else { ',' }

  // In "Ada; Ben, 3", Ada hardly helped someone called "Ben, 3".
  is_entry_by_every_mark = match pieces {
    [_, _] => true
    [_, _, last] => last.to_float() is not none or looks_like_date(last)
    [_, _, count, date] => count.to_float() is not none and looks_like_date(date)
    else => false
  }

  has_mark_in_cell = outline.split(separator).any(cell => unicode.trim(cell).chars.any(is_mark))
  if is_entry_by_every_mark and has_mark_in_cell {
    fail Problem {
      reason: "It mixes tabs, commas or semicolons. Keep to one of them, unless a name has another. "
        + quotes_keep,
    }
  }

  separator
}

fn is_mark(c: Char) -> Bool { c is '\t' | ';' | ',' }

fn split_trimmed(text: Str, is_gap: fn(Char) -> Bool) -> List<Text> {
  unicode.split_where(text, is_gap).map(part => Text(unicode.trim(part)))
}

// Puts `mask` in place of each quoted part, since a mark in there is no separator.
fn mask_quotes(line: Str, mask: Str) -> Text fails Problem {
  parts = line.split('"').list()
  if parts.size % 2 == 0 { fail Problem { reason: stray_quote } }
  List.filled_by(parts.size, i => if i % 2 == 0 { Text(parts[i]) } else { Text(mask) }).join("")
}
