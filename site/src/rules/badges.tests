import ./street { Street }

expect ["Ada", "Mrs van Öz", "Q"].map(name => initials(name)) == ["Ad", "MÖ", "Q"]

const beginnings = [
  "Maple Street ", "Maple Avenue ", "Maple Stree", "\u{202e}Maple Street ", "Ma", "M",
  "O'", "O’", "Zoë", "Zoe\u{308}", "李小龍李小龍", "#",
]

const endings = ["", "1", "2", "12", "121", "12 East", "…", "a", "aa", "ria", " A", "龍"]

type Part = Int where 0 <= it < 12

// What a person sees of those names.
fn seen(text: Str) -> Text {
  text.replace("\u{202e}", "").replace("’", "'").replace("e\u{308}", "ë").trim()
}

test "however alike their names are, neighbors' badges differ and stay short" (
  picks: List<(Part, Part)>,
) {
  var street = Street()
  for (beginning, ending) in picks {
    _ = street.record("Mark", "{beginnings[beginning]}{endings[ending]}", 1) catch _ { continue }
  }

  (plates, charms) = (Badge.nameplate.texts(street.names), Badge.charm.texts(street.names))
  expect Set.of(plates.values().map(text => seen(text))).size == street.names.size
  expect Set.of(charms.values().map(text => seen(text))).size == street.names.size
  expect plates.all((_, text) => unicode.display_width(text) <= 12)
  expect charms.all((_, text) => unicode.grapheme_count(text) <= 3)
}

fn badges(badge: Badge, list: Str) -> Text {
  names = list.split(',').list()
  badge.texts(Map.of_pairs(List.filled_by(names.size, i => (Neighbor(i), Text(names[i])))))
    .values()
    .join(",")
}

test badges {
  :nameplate, "Maple Street 12,Maple Street 14,Oak Street 12" => "Maple…12,Maple…14,Oak Street …"
  :nameplate, "Maple Street 12 East,Maple Street 14 East"     => "Maple…12 Eas,Maple…14 Eas"
  :nameplate, "Bartholomewson,Bartholomewsen"                 => "Barth…omewso,Barth…omewse"
  :nameplate, "Maple Street 1,Maple Street 12,Maple…12"       => "Maple…1,Maple…eet 12,Maple…12"
  :charm, "Maple Street 1,Maple Street 12,Maple Street 14"    => "M1,M12,M14"
  :charm, "Mark,Maria,Mary,Mary Ann"                          => "Mrk,Mri,Mry,MA"
  :charm, "Al,Alan,Ben,Benny"                                 => "Al,Ala,Ben,Bnn"
  :charm, "O'Neil,O’Brien"                                    => "O'N,O’B"
  :charm, "O'Neil,O’Neil"                                     => "O',O’"
  :charm, "\u{2068}Mark\u{2069},\u{200e}Matt"                 => "Mar,Mat"
  :charm, "Aaa,Aaaa,Aaaaa,#3"                                 => "Aaa,Aa,#4,#3"
}

test "a full street whose names have no piece of their own is told apart by numbers" {
  list = List.filled_by(24, i => if i < 12 { "a".repeat(9 + i) } else { "a".repeat(i - 4) + "b" })
  for badge in Badge.all {
    texts = badges(badge, list.join(","))
    expect Set.of(texts.split(',').list()).size == 24 and texts.contains("#24")
  }
}

test "a mark that can't be seen changes no badge, wherever it is in a name" {
  mark = each(
    "\u{ad}",
    "\u{200b}",
    "\u{200d}",
    "\u{200e}",
    "\u{2060}",
    "\u{2068}",
    "\u{3164}",
    "\u{fe0f}",
  )
  name = each("Ada", "Jo Ann", "Twelve chars", "Maple Street 12")
  at = each(0..=name.size)
  gap = if at == 0 or at == name.size { each("", " ") } else { "" }
  marked = if at == 0 { mark + gap + name } else { name[..at] + gap + mark + name[at..] }
  for badge in Badge.all {
    expect visible(badges(badge, marked)) == visible(badges(badge, name))
  }
}

// The marks inside an emoji do show, by joining it up.
expect badges(:charm, "👩\u{200d}🌾❤\u{fe0f}Al") == "👩\u{200d}🌾❤\u{fe0f}"
