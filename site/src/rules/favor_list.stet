// Adds a whole list of favors to a street, or else says which line is the first that's bad.
import ./list_line { Entry, read_entry }
import ./refusal { Problem }
import ./street { Street }

pub data BadLine { number: Int, reason: Text }

type Line = blank | entry(Entry) | unreadable(reason: Text)

// Returns the street with every line's favors added.
pub fn add_to(before: Street, list: Str) -> Street fails BadLine {
  claim if succeeds { adds_just(read_lines(list), before, result) }

  record_lines(before, read_lines(list))
}

// The street has all that it had, and then each line's favors in turn, and no others. Nobody is
// renamed, and nobody moves in without a favor.
spec fn adds_just(lines: [Line], before: Street, after: Street) -> Bool {
  before.favors.is_prefix_of(after.favors)
    and after.favors.size == before.favors.size + lines.sum(bead_count)
    and (every i, line in lines {
      is_hung(line, after, before.favors.size + lines[..i].sum(bead_count))
    })
    and (every neighbor, name in before.names { after.names.get(neighbor) == name })
    and (every neighbor, _ in after.names {
      before.names.has(neighbor)
        or after.favors.any(favor => favor.helper == neighbor or favor.helped == neighbor)
    })
}

spec fn bead_count(line: Line) -> Int {
  if line is :entry(entry) { entry.times } else { 0 }
}

// The line's beads, which begin at `first`, go from its first name to its second, on its day.
spec fn is_hung(line: Line, on: Street, first: Int) -> Bool {
  :entry(entry) = line else return line is :blank
  0 <= first and first + entry.times <= on.favors.size and every i in first..first + entry.times {
    on.is_called(on.favors[i].helper, entry.helper)
      and on.is_called(on.favors[i].helped, entry.helped)
      and on.favors[i].day == entry.day
  }
}

fn record_lines(before: Street, lines: [Line]) -> Street fails BadLine {
  claim if succeeds { adds_just(lines, before, result) }

  var grown = before
  for index, line in lines {
    invariant adds_just(lines[..index], before, grown)

    record_line(edit grown, line) catch problem {
      fail BadLine { number: index + 1, reason: problem.message }
    }
  }

  grown
}

fn record_line(edit grown: Street, line: Line) fails Problem {
  claim succeeds == match line {
    :blank => true
    :entry(entry) => (old grown).accepts(entry.helper, entry.helped, entry.times, entry.day)
    :unreadable(_) => false
  }

  match line {
    :blank => {}
    :entry(entry) => _ = grown.record(
      entry.helper,
      entry.helped,
      entry.times,
      day: entry.day,
    ) catch refusal {
      fail Problem { message: refusal.message }
    }
    :unreadable(reason) => fail Problem { message: reason }
  }
}

fn read_lines(list: Str) -> List<Line> { list.lines().map(line => read_line(line)) }

fn read_line(line: Str) -> Line {
  found = read_entry(line) catch problem { return :unreadable(problem.message) }
  if found is some(entry) { :entry(entry) } else { :blank }
}
