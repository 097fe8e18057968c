// Reads the day from what a browser reports of a date field.
import time
import ./favor { Day }
import ./refusal { Refusal }

// A browser gives no text for a date that's half typed or impossible, and says so by `is_garbled`.
pub fn day_in(text: Str, is_garbled: Bool) -> Day? fails Refusal {
  spec is_empty = text.is_empty() and not is_garbled
  spec is_day = not is_garbled and time.Date.parse(text) is some(date) and 2000 <= date.year <= 2099
  claim succeeds == (is_empty or is_day)
  claim if succeeds and is_day { result == time.Date.parse(text) }

  // No mistake passes for no date.
  claim if succeeds { (result is none) == is_empty }

  if is_garbled { fail Refusal.bad_day }
  if text.is_empty() { return none }

  // A field takes a year of five digits, which doesn't parse.
  some(Day.of(time.Date.parse(text) else fail Refusal.far_day) else fail Refusal.far_day)
}
