// Reads one line of a list, as it's typed or pasted from a spreadsheet.
import csv
import time
import unicode
import ./direction { isolated }
import ./favor { Day }
import ./period { max_beads }
import ./refusal { Problem }
import ./street { Times }

pub data Entry { helper: Text, helped: Text, times: Times, day: Day? }

// Returns none if the line is blank. The checks are numbered as under "Pasted lists" in README.md,
// and the first that fails gives the reason.
pub fn read_entry(line: Str) -> Entry? fails Problem {
  // 1. Quotation marks come in pairs.
  outline = Outline(line)

  // 2. The line keeps to one separator.
  if outline.reads_two_ways() { fail Problem { message: mixed_separators } }

  // 3. No quotes are stray.
  cells = read_cells(line, outline)
  if cells.is_empty() { return none }

  // 4. A name that's not in quotes has no count or date in it.
  if cells[..min(cells.size, 2)].any(cell => cell.needs_quotes()) {
    fail Problem { message: digit_in_name }
  }

  // 5. There are two names, and then at most a count and a date, in that order.
  columns = Columns.of(cells.map(cell => cell.text)) else fail Problem { message: wrong_shape }
  if looks_like_date(columns.count) { fail Problem { message: wrong_shape } }

  // 6. The count is in range.
  times = read_count(columns.count)

  // 7. The date is a day in range.
  day = read_day(columns.date)
  Entry { helper: columns.helper, helped: columns.helped, times, day }
}

const stray_quote = "It has a stray quotation mark."
const quotes_keep = `Quotes keep such a name, as in "Oak St, 12".`
const mixed_separators = "It mixes tabs, commas or semicolons. Keep to one of them, unless a name has another. {quotes_keep}"

const digit_in_name =
  "A name has a digit after a comma or a semicolon, which may be a count or a date. {quotes_keep}"

const wrong_shape = "Write it like this: Ada, Ben, 3, 2026-03-14"

// This stands for a quoted part, whose marks are no separators. Its letter keeps it from passing
// for part of a number or a date, and its quotes from passing for anything that was typed.
const quoted_part = `"x"`

// A line with `quoted_part` in place of each of those, and its cells as they then look.
data Outline { text: Text, separator: csv.Separator, cells: List<Text> }

fn Outline.new(line: Str) -> Outline fails Problem {
  parts = line.split('"').list()
  if parts.size % 2 == 0 { fail Problem { message: stray_quote } }

  text = List.filled_by(parts.size, i => if i % 2 == 0 { parts[i] } else { quoted_part }).join("")
  separator = choose_separator(text)
  Outline { text, separator, cells: split_trimmed(text, c => c == Char(separator)) }
}

// A name may have a comma or a semicolon in it, so a line's strongest mark is its separator.
fn choose_separator(outline: Str) -> csv.Separator {
  // A tab beside another mark, or at either end, only lines things up. But "Smith, J" and a tab may
  // be a spreadsheet's row with a name missing.
  has_columns = split_trimmed(outline, c => c is ',' | ';').any(part => part.has('\t'))
    or ((outline.starts_with("\t") or outline.ends_with("\t"))
      and split_at_every_mark(outline).size < 3)
  if has_columns { '\t' } else if outline.has(';') { ';' } else { ',' }
}

// Whether it would also make an entry if every mark were a separator. In "Ada; Ben, 3", Ada hardly
// helped someone called "Ben, 3".
fn Outline.reads_two_ways(self) -> Bool {
  @cells.any(cell => cell.chars.any(is_mark))
    and Columns.of(split_at_every_mark(@text)) is some(other_way)
    and (other_way.count.is_empty() or other_way.count.to_float() is not none)
    and (other_way.date.is_empty() or looks_like_date(other_way.date))
}

data Cell { text: Text, is_quoted: Bool }

const leniency = csv.Leniency { quotes: :allow_stray, trim_around_quotes: true }

// csv gives each cell's text, but only the outline says which were wholly in quotes.
fn read_cells(line: Str, outline: Outline) -> List<Cell> fails Problem {
  rows = csv.rows(csv.repair(line, outline.separator, leniency), outline.separator) catch _ {
    fail Problem { message: stray_quote }
  }

  // Quotes in the middle of a name don't keep it whole, so csv may have cut it in two.
  texts = rows.flat_map(row => row)
  if texts.size > outline.cells.size { fail Problem { message: stray_quote } }

  var cells = List.filled_by(texts.size, i => Cell {
    text: unicode.trim(texts[i]),
    is_quoted: outline.cells[i].replace(quoted_part, "").is_empty(),
  })

  // A spreadsheet pads its rows with empty cells.
  while cells.last()?.text == "" { _ = cells.pop() }
  cells
}

// In "Ada; Ben, March 14", the date would otherwise pass for the end of a name.
fn Cell.needs_quotes(self) -> Bool {
  (_, from_mark) = unicode.split_prefix_where(@text, c => c is not ',' | ';')
  not @is_quoted and from_mark.chars.any(unicode.is_digit)
}

// What each of a line's cells is meant as. A count or a date that's left out is empty.
data Columns { helper: Text, helped: Text, count: Text = "", date: Text = "" }

fn Columns.of(cells: [Text]) -> Columns? {
  match cells {
    [helper, helped] => Columns { helper, helped }
    [helper, helped, date] if looks_like_date(date) => Columns { helper, helped, date }
    [helper, helped, count] => Columns { helper, helped, count }
    [helper, helped, count, date] => Columns { helper, helped, count, date }
    else => none
  }
}

fn read_count(cell: Str) -> Times fails Problem {
  if cell.is_empty() { return 1 }
  Times.of(cell.to_int() else 0)
    else fail Problem { message: "“{isolated(cell)}” isn't a number from 1 to {max_beads}." }
}

fn read_day(cell: Str) -> Day? fails Problem {
  if cell.is_empty() { return none }
  if time.Date.parse(cell) is some(date) and Day.of(date) is some(day) { return day }
  fail Problem {
    message: "“{isolated(cell)}” isn't a day from 2000 to 2099, written like 2026-03-14.",
  }
}

// This takes in "3/4/26" and "4 March 2026" too, so that they're refused as dates, and can't pass
// for the end of a name. "Flat 1-2-3" isn't one.
fn looks_like_date(text: Str) -> Bool {
  lower = text.lower_ascii()
  if lower.chars.any(c => c is 'a'..='z') and not has_month_name(lower) { return false }

  numbers = unicode.split_where(text, c => not c.is_digit()).filter(digits => not digits.is_empty())
  numbers.size >= 3 or (numbers.size == 2 and numbers.any(digits => digits.size == 4))
}

fn has_month_name(lower: Str) -> Bool {
  time.month_names.any(month => lower.contains(month[..3].lower_ascii()))
}

fn is_mark(c: Char) -> Bool { c is '\t' | ';' | ',' }

fn split_at_every_mark(outline: Str) -> List<Text> {
  split_trimmed(outline, is_mark).filter(piece => not piece.is_empty())
}

fn split_trimmed(text: Str, is_gap: fn(Char) -> Bool) -> List<Text> {
  unicode.split_where(text, is_gap).map(part => Text(unicode.trim(part)))
}
