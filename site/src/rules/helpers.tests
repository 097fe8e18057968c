import time
import ./favor { DatedFavor, Day, Favor }
import ./period { Period }

// Reads a shorthand in which "ab bc" says that neighbor 0 helped 1, and 1 helped 2.
pub fn favors(shorthand: Str) -> List<Favor> {
  shorthand.words()
    .list()
    .map(pair => Favor { helper: Int(pair[0] - 'a'), helped: Int(pair[1] - 'a') })
}

pub fn undated(shorthand: Str) -> List<DatedFavor> { favors(shorthand).map(each => each.on(none)) }

pub fn day(written: Str) -> Day { time.Date.parse(written) else panic("{written} is no day") }

pub fn dated(written: Str, shorthand: Str) -> List<DatedFavor> {
  favors(shorthand).map(each => each.on(day(written)))
}

pub fn months(first: Str, last: Str) -> Period {
  :months(day("{first}-01").year_month(), day("{last}-01").year_month())
}

pub fn month(written: Str) -> Period { months(written, written) }

pub fn in_order(kept: [DatedFavor]) -> List<DatedFavor> {
  kept.sorted_by(each => (each.day.map(day => "{day}") else "", each.helper, each.helped))
}

// With only these, generated favors often share a day or a month.
pub table When   | written: Str {
  no_date        | ""
  earliest       | "2000-01-01"
  new_years_eve  | "2025-12-31"
  first_of_march | "2026-03-01"
  last_of_march  | "2026-03-31"
  first_of_april | "2026-04-01"
  latest         | "2099-12-31"
}

pub fn When.day(self) -> Day? {
  if self == :no_date { none } else { day(@written) }
}

// With only five neighbors, generated favors often make loops.
pub type Few = Int where 0 <= it < 5

pub fn among_few(pairs: [(Few, Few)]) -> List<Favor> {
  pairs.map(((helper, helped)) => Favor { helper, helped })
}

// Names, and how each may be written in a list.
pub table Spelling | name: Str    | cell: Str {
  plain            | "Ada"        | "Ada"
  padded           | "ADA"        | " ADA "
  two_words        | "Jo Ann"     | "Jo  Ann"
  one_word         | "Joann"      | "Joann"
  quoted           | "Li, J"      | `"Li, J"`
  nickname         | `Al "Bo" Li` | `Al "Bo" Li`
  numeral          | "12"         | "12"
}

pub type Count = Int where 1 <= it <= 12
