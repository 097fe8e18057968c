import ../helpers { reads_forward }

const tricky =
  "a1 \u{200f}\u{61c}\u{202a}\u{202b}\u{202c}\u{202d}\u{202e}\u{2066}\u{2067}\u{2068}\u{2069}"
    + "\u{1c}\u{1d}\u{1e}\u{85}\u{2029}שم٣ﻡ𞤀"

test "no mix of marks and letters reaches the words after it" (picks: List<u8>) {
  chars = tricky.chars.list()
  typed = picks.map(pick => "{chars[Int(pick) % chars.size]}").join("")
  expect reads_forward("{isolated(typed)} gave 12 favors.")
}

test isolated {
  "Zoë O’Neil 李" => "Zoë O’Neil 李"
  "\u{202e}Ada"   => "Ada"
  "שרה"           => "\u{2068}שרה\u{2069}"
}
