import ./street { Street }

expect ["Ada", "Mrs van Öz", "Q"].map(name => initials(name)) == ["Ad", "MÖ", "Q"]

const beginnings = [
  "Maple Street ", "Maple Avenue ", "Maple Stree", "\u{202e}Maple Street ", "Ma", "M",
  "O'", "O’", "Zoë", "Zoe\u{308}", "李小龍李小龍", "#",
]

const endings = ["", "1", "2", "12", "121", "12 East", "…", "a", "aa", "ria", " A", "龍"]

type Part = Int where 0 <= it < 12

// What a person sees of those names.
fn seen(text: Str) -> Text {
  text.replace("\u{202e}", "").replace("’", "'").replace("e\u{308}", "ë").trim()
}

test "however alike their names are, neighbors' badges differ and stay short" (
  picks: List<(Part, Part)>,
) {
  var street = Street()
  for (beginning, ending) in picks {
    _ = street.record("Mark", "{beginnings[beginning]}{endings[ending]}", 1) catch _ { continue }
  }

  (plates, charms) = (Badge.nameplate.texts(street.names), Badge.charm.texts(street.names))
  expect Set.of(plates.values().map(text => seen(text))).size == street.names.size
  expect Set.of(charms.values().map(text => seen(text))).size == street.names.size
  expect plates.all((_, text) => unicode.display_width(text) <= 12)
  expect charms.all((_, text) => unicode.grapheme_count(text) <= 3)
}
