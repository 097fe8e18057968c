// Reads a list of favors, as it's typed or pasted from a spreadsheet.
import csv
import unicode
import ./direction { isolated }
import ./street { Street, Times }

pub data BadLine { number: Int, reason: Text }

data Entry { helper: Text, helped: Text, times: Times }
type Line = blank | entry(Entry) | unreadable(reason: Text)

// Each line has a helper, whom they helped, and how many times if it was more than once. Returns
// the street with all of those favors added.
pub fn add_to(before: Street, list: Str) -> Street fails BadLine {
  claim if succeeds { adds_just(read_lines(list), before, result) }

  record_lines(before, read_lines(list))
}

// The street has all that it had, and then each line's favors in turn, and no others. Nobody is
// renamed, and nobody moves in without a favor.
spec fn adds_just(lines: [Line], before: Street, after: Street) -> Bool {
  before.favors.is_prefix_of(after.favors)
    and after.favors.size == before.favors.size + lines.sum(bead_count)
    and (every i, line in lines {
      is_hung(line, after, before.favors.size + lines[..i].sum(bead_count))
    })
    and (every neighbor, name in before.names { after.names.get(neighbor) == name })
    and (every neighbor, _ in after.names {
      before.names.has(neighbor)
        or after.favors.any(favor => favor.helper == neighbor or favor.helped == neighbor)
    })
}

spec fn bead_count(line: Line) -> Int {
  if line is :entry(entry) { entry.times } else { 0 }
}

// The line's beads, which begin at `first`, go from its first name to its second.
spec fn is_hung(line: Line, on: Street, first: Int) -> Bool {
  :entry(entry) = line else return line is :blank
  0 <= first and first + entry.times <= on.favors.size and every i in first..first + entry.times {
    on.is_called(on.favors[i].helper, entry.helper)
      and on.is_called(on.favors[i].helped, entry.helped)
  }
}

fn record_lines(before: Street, lines: [Line]) -> Street fails BadLine {
  claim if succeeds { adds_just(lines, before, result) }

  var grown = before
  for index, line in lines {
    invariant adds_just(lines[..index], before, grown)

    record_line(edit grown, line) catch problem {
      fail BadLine { number: index + 1, reason: problem.reason }
    }
  }

  grown
}

type Problem { reason: Text }

fn record_line(edit grown: Street, line: Line) fails Problem {
  claim succeeds == match line {
    :blank => true
    :entry(entry) => (old grown).accepts(entry.helper, entry.helped, entry.times)
    :unreadable(_) => false
  }

  match line {
    :blank => {}
    :entry(entry) => _ = grown.record(entry.helper, entry.helped, entry.times) catch refusal {
      fail Problem { reason: refusal.message }
    }
    :unreadable(reason) => fail Problem { reason }
  }
}

fn read_lines(list: Str) -> List<Line> {
  list.lines().map(line => read_line(line) catch problem { Line.unreadable(problem.reason) })
}

fn read_line(line: Str) -> Line fails Problem {
  (helper, helped, count) = match cells(line) {
    [] => return :blank
    [first, second] => (first, second, "1")
    [first, second, third] => (first, second, third)
    else => fail Problem { reason: "Write it like this: Ada, Ben, 3" }
  }

  times = Times.of(count.to_int() else 0) else fail Problem {
    reason: "“{isolated(count)}” isn't a number from 1 to {street.max_favors}.",
  }

  :entry(Entry { helper, helped, times })
}

const stray_quote = "It has a stray quotation mark."
const leniency = csv.Leniency { quotes: :allow_stray, trim_around_quotes: true }

// A spreadsheet pads its rows with empty cells, which are left off.
fn cells(line: Str) -> List<Text> fails Problem {
  outline = mask_quotes(line)
  separator = choose_separator(outline)
  rows = csv.rows(csv.repair(line, separator, leniency), separator) catch _ {
    fail Problem { reason: stray_quote }
  }

  var found: List<Text> = rows.flat_map(row => row.map(cell => Text(unicode.trim(cell))))

  // Quotes in the middle of a name don't keep it whole, so it may have been cut in two.
  if found.size > outline.split(separator).list().size { fail Problem { reason: stray_quote } }

  while found.last() == "" { _ = found.pop() }
  found
}

// A name may have a comma or a semicolon in it, so a line's strongest mark is its separator.
fn choose_separator(outline: Str) -> csv.Separator fails Problem {
  pieces = split_trimmed(outline, is_mark).filter(piece => not piece.is_empty())

  // A tab beside another mark, or at either end, only lines things up. But "Smith, J" and a tab may
  // be a spreadsheet's row with a name missing.
  has_columns = split_trimmed(outline, c => c is ',' | ';').any(part => part.has('\t'))
    or (pieces.size < 3 and (outline.starts_with("\t") or outline.ends_with("\t")))
  separator: csv.Separator = if has_columns { '\t' } else if outline.has(';') { ';' } else { ',' }

  // In "Ada; Ben, 3", Ada hardly helped someone called "Ben, 3".
  is_entry_by_every_mark =
    pieces.size == 2 or (pieces.size == 3 and pieces[2].to_float() is not none)
  has_mark_in_cell = outline.split(separator).any(cell => unicode.trim(cell).chars.any(is_mark))
  if is_entry_by_every_mark and has_mark_in_cell {
    fail Problem { reason: "It mixes tabs, commas or semicolons. Keep to one of them." }
  }

  separator
}

fn is_mark(c: Char) -> Bool { c is '\t' | ';' | ',' }

fn split_trimmed(text: Str, is_gap: fn(Char) -> Bool) -> List<Text> {
  unicode.split_where(text, is_gap).map(part => Text(unicode.trim(part)))
}

// Puts a letter in place of each quoted part, since a mark in there is no separator.
fn mask_quotes(line: Str) -> Text fails Problem {
  parts = line.split('"').list()
  if parts.size % 2 == 0 { fail Problem { reason: stray_quote } }
  List.filled_by(parts.size, i => if i % 2 == 0 { Text(parts[i]) } else { "x" }).join("")
}
