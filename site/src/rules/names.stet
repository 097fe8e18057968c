// What a name may be, and when two are the same.
//
// To store a name, use `tidy_name`. To show a whole one, use `direction.isolated`.
//
// To compare, use one of these keys, and never show it:
// - `likeness` says whether two names are one neighbor's. It ignores case.
// - `as_drawn` says whether two texts could be told apart on the screen. Case counts.
// Both build on `look`, which drops the invisible marks and evens out apostrophes and hyphens.
//
// To cut a name short, start from one of these, so that an invisible mark takes no letter's place:
// - `legible` keeps the marks that belong to a letter, such as an emoji's joiners, so what's left
//   looks like the name. It suits a badge's usual text.
// - `visible` drops them all. It suits the pieces that tell two badges apart, which have to differ
//   in more than such a mark.
import unicode
import ./direction { isolated }
import ./refusal { Refusal }

pub const max_name_length = 20

// A character can have any number of accents, but the longest emoji takes only 35 bytes.
pub const max_name_bytes = 40 * max_name_length

// A name has something to see, and fits on a house.
pub fn is_name(name: Str) -> Bool {
  name.chars.any(c => not c.is_space() and not unicode.is_default_ignorable(c))
    and unicode.grapheme_count(name) <= max_name_length
}

// A name that's entered has to be small too. One that's already saved may not be.
pub spec fn is_allowed(name: Str) -> Bool { is_name(name) and name.size <= max_name_bytes }

pub fn tidy_name(typed: Str) -> Text fails Refusal {
  claim succeeds == is_allowed(single_spaced(typed))
  claim if succeeds {
    result == single_spaced(typed) and single_spaced(result) == result
  }

  name = single_spaced(typed)

  // The prover doesn't know this much about `unicode.words`, so it's checked on every call.
  if single_spaced(name) != name { panic("a tidy name changed when it was tidied again") }

  if name.chars.all(c => c.is_space() or unicode.is_default_ignorable(c)) { fail Refusal.no_name }
  if name.size > max_name_bytes or unicode.grapheme_count(name) > max_name_length {
    fail Refusal.long_name
  }

  name
}

// "Jo  Ann " becomes "Jo Ann", which is still another name than "Joann".
pub fn single_spaced(typed: Str) -> Text { unicode.words(typed).join(" ") }

// Names that look the same, apart from their case, belong to the same neighbor. Turkish pairs İ
// with i and I with ı, so all four are one letter. A key has İ as an i with a dot added.
pub fn likeness(name: Str) -> Text {
  unicode.nfc(look(unicode.name_key(name)).replace("ı", "i").replace("i\u{307}", "i"))
}

// Case counts here, since "MA" doesn't look like "Ma".
pub fn as_drawn(text: Str) -> Text { unicode.nfc(look(isolated(text))) }

// One keyboard's apostrophe or hyphen looks like another's.
fn look(text: Str) -> Text {
  visible(text)
    .replace("’", "'")
    .replace("‘", "'")
    .replace("ʼ", "'")
    .replace("\u{2010}", "-")
    .replace("\u{2011}", "-")
    .replace("–", "-")
}

pub fn legible(name: Str) -> Text {
  unicode.words(name)
    .map(word => unicode.graphemes(word).list().filter(letter => visible(letter) != "").join(""))
    .filter(word => word != "")
    .join(" ")
}

pub fn visible(text: Str) -> Text {
  single_spaced(unicode.split_where(text, unicode.is_default_ignorable).join(""))
}
