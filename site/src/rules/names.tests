import ./helpers { undated }
import ./street { Street }

test "a name is the same neighbor whatever its case and its extra spaces" {
  var street = Street()
  _ = street.record(" Mrs  Öz ", "Ben", 1)
  _ = street.record("BEN", "mrs öz", 2)
  expect street.names.values() == ["Mrs Öz", "Ben"]
  expect street.favors == undated("ab ba ba")
}

test "Jo Ann and Joann are two neighbors, and so are Zoë and Zoe" {
  var street = Street()
  _ = street.record("Jo Ann", "Joann", 1)
  _ = street.record("JOANN", "jo\u{a0}\tann", 1)
  _ = street.record("Zoë", "Zoe", 1)
  _ = street.record("zoe", "Zoe\u{308}", 1)
  expect street.names.values() == ["Jo Ann", "Joann", "Zoë", "Zoe"]
  expect street.favors == undated("ab ba cd dc")
}

test "a name that was copied with a chat's invisible marks is the same neighbor" {
  var street = Street()
  _ = street.record("Ada", "Ben", 1)
  _ = street.record("\u{2068}Ben\u{2069}", "Ada\u{200e}", 1)
  expect street.names.values() == ["Ada", "Ben"] and street.favors == undated("ab ba")
}

type Place = Int where 0 <= it <= 6

test "a mark that can't be seen makes no difference, wherever it is in a name" (at: Place) {
  mark = each("\u{ad}", "\u{200b}", "\u{200d}", "\u{200e}", "\u{202a}", "\u{2069}", "\u{fe0f}")
  gap = if at is 0 | 2 | 6 { each("", " ") } else { "" }
  marked = "jo ann".first_bytes(at) + gap + mark + "jo ann"[at..]
  (first, second) = each(("Jo Ann", marked), (marked, "Jo Ann"))

  var street = Street()
  expect street.record(first, second, 1) fails Refusal.same_neighbor
  _ = street.record("Ada", first, 1)
  _ = street.record(second, "Ada", 1)
  expect street.favors == undated("ab ba")
  expect street.set_name(0, second) fails Refusal.name_taken
}

test "any apostrophe stands for any other, wherever it is in a name" (at: Place) {
  marks = ["'", "’", "‘", "ʼ"]
  (before, after) = ("jo ann"[..at], "jo ann"[at..])
  first = "{before}{marks[each(0..4)]}{after}{marks[each(0..4)]}"
  second = unicode.upper("{before}{marks[each(0..4)]}{after}'")

  var street = Street()
  expect street.record(first, second, 1) fails Refusal.same_neighbor
  _ = street.record("Ada", first, 1)
  _ = street.record(second, "Ada", 1)
  expect street.set_name(0, second) fails Refusal.name_taken
  _ = street.record("Ada", "jo ann", 1)
  expect street.names.values() == ["Ada", first, "jo ann"] and street.favors == undated("ab ba ac")
}

// Each glyph counts as its `plain` one.
table Glyph       | text: Str  | plain: Str {
  small_i         | "i"        | "i"
  capital_i       | "I"        | "i"
  dotted_i        | "İ"        | "i"
  dotless_i       | "ı"        | "i"
  i_and_dot       | "I\u{307}" | "i"
  acute_i         | "Í"        | "í"
  dotless_acute_i | "ı\u{301}" | "í"
  small_z         | "z"        | "z"
  dotted_z        | "Ż"        | "ż"
  hyphen_minus    | "-"        | "-"
  hyphen          | "\u{2010}" | "-"
  unbroken_hyphen | "\u{2011}" | "-"
  en_dash         | "–"        | "-"
  em_dash         | "—"        | "—"
  space           | " "        | " "
}

test "two spellings share a house just if their letters and marks count as the same" {
  (one, other) = (each(Glyph.all), each(Glyph.all))
  (first, second) = ("A{one.text}n{other.text}e", "a{other.text}N{one.text}E")
  var street = Street()
  _ = street.record(first, "Ben", 1)
  _ = street.record("Ben", second, 1)
  expect street.names.values()
    == if one.plain == other.plain { [first, "Ben"] } else { [first, "Ben", second] }
}

test "case makes no difference to any letter of any alphabet" {
  for code in 0..0x20000 {
    letter = Char.of(u32(code)) else continue
    if unicode.upper_char(letter) == letter and unicode.lower_char(letter) == letter { continue }
    name = "{letter}a{letter}"
    expect likeness(unicode.upper(name)) == likeness(name)
    expect likeness(unicode.lower(name)) == likeness(name)
  }
}

test "tidying a name again changes nothing" (parts: List<Text>) {
  gap = each("", " ", "\t\n", "\u{a0}", "\u{feff} ", " \u{200b} ", " \u{308}")
  name = single_spaced(parts.join(gap))
  expect single_spaced(name) == name
}

test "a favor needs two neighbors with sensible names" {
  var street = Street()
  expect street.record("Ada", " \u{200b}", 1) fails Refusal.no_name
  expect street.record("Ada", "ada", 1) fails Refusal.same_neighbor
  expect street.record("Ada", "é".repeat(21), 1) fails Refusal.long_name
  expect street == Street()
  _ = street.record("Ada", "é".repeat(20), 1)
}

test "a name may be twenty of the longest emoji, but not a heap of accents" {
  kiss = "👩🏻\u{200d}❤\u{fe0f}\u{200d}💋\u{200d}👨🏿"
  heap = "A" + "\u{301}".repeat(400)
  var street = Street()
  _ = street.record("Ada", kiss.repeat(20), 1)
  expect street.record("Ada", heap, 1) fails Refusal.long_name
  expect street.set_name(0, heap) fails Refusal.long_name
}
