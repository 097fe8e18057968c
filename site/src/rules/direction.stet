// Keeps what someone typed from changing the direction of the page's own words.
import unicode

// A name goes through this wherever it's shown. It then reads as its letters do, and the words
// around it still read from left to right. <bdi> isn't enough, since a name can hold the mark that
// ends one.
pub fn isolated(typed: Str) -> Text {
  one_paragraph = unicode.split_where(typed, ends_paragraph).join("\u{fffd}")
  plain = unicode.split_where(one_paragraph, steers).join("")
  if plain.chars.any(may_run_leftward) { "\u{2068}{plain}\u{2069}" } else { plain }
}

// An isolate ends with its paragraph.
fn ends_paragraph(c: Char) -> Bool {
  c is '\n' | '\r' | '\u{1c}'..='\u{1e}' | '\u{85}' | '\u{2029}'
}

// These begin and end embeddings, overrides and isolates.
fn steers(c: Char) -> Bool { c is '\u{202a}'..='\u{202e}' | '\u{2066}'..='\u{2069}' }

// The right-to-left mark, and the blocks that Unicode keeps for Hebrew, Arabic and the like.
fn may_run_leftward(c: Char) -> Bool {
  c is '\u{200f}' | '\u{590}'..='\u{8ff}' | '\u{fb1d}'..='\u{fdff}' | '\u{fe70}'..='\u{fefe}'
    or c is '\u{10800}'..='\u{10fff}' | '\u{1e800}'..='\u{1efff}'
}
