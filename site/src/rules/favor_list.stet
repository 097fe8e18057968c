// Reads a list of favors, as it's typed or pasted from a spreadsheet.
import csv
import unicode
import ./street { Street, Times }

pub data BadLine { number: Int, reason: Text }

// Each line has a helper, whom they helped, and how many times if it was more than once. Returns
// the street with all of those favors added.
pub fn add_to(take grown: Street, list: Str) -> Street fails BadLine {
  for index, line in list.lines() {
    record_line(edit grown, line) catch problem {
      fail BadLine { number: index + 1, reason: problem.reason }
    }
  }

  grown
}

type Problem { reason: Text }

fn record_line(edit grown: Street, line: Str) fails Problem {
  (helper, helped, count) = match cells(line) {
    [] => return
    [first, second] => (first, second, "1")
    [first, second, third] => (first, second, third)
    else => fail Problem { reason: "Write it like this: Ada, Ben, 3" }
  }

  times = Times.of(count.to_int() else 0)
    else fail Problem { reason: "“{count}” isn't a number from 1 to {street.max_favors}." }

  _ = grown.record(helper, helped, times) catch refusal { fail Problem { reason: refusal.message } }
}

// A spreadsheet pads its rows with empty cells, which are left off.
fn cells(line: Str) -> List<Text> fails Problem {
  separator: csv.Separator = if line.has('\t') { '\t' } else if line.has(';') { ';' } else { ',' }
  rows = csv.rows(line, separator) catch _ {
    fail Problem { reason: "It has a stray quotation mark." }
  }

  var found: List<Text> = rows.flat_map(row => row.map(cell => Text(unicode.trim(cell))))
  while found.last() == "" { _ = found.pop() }
  found
}
