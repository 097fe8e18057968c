// What's written over a house or on a charm, where a whole name may not fit.
import unicode
import ./direction { isolated }
import ./favor { Neighbor }
import ./street { likeness, look }

const longest_nameplate = 12

pub type Badge = nameplate | charm

pub fn Badge.texts(self, names: Map<Neighbor, Text>) -> Map<Neighbor, Text> {
  claim result.keys() == names.keys()

  // Two neighbors only look the same if their names count as the same.
  claim every one, text in result {
    every other, other_text in result {
      likeness(names[one]) == likeness(names[other]) or as_drawn(text) != as_drawn(other_text)
    }
  }

  claim every neighbor, name in names {
    @clashes(name, names) or result.get(neighbor) == @usual(name)
  }

  var texts = Map<Neighbor, Text>()
  for neighbor, name in names { texts[neighbor] = @usual(name) }
  texts
}

spec fn Badge.clashes(self, name: Str, names: Map<Neighbor, Text>) -> Bool {
  any _, other in names {
    likeness(other) != likeness(name) and as_drawn(@usual(other)) == as_drawn(@usual(name))
  }
}

// Case counts here, since "MA" doesn't look like "Ma".
fn as_drawn(text: Str) -> Text { unicode.nfc(look(isolated(text))) }

fn Badge.usual(self, name: Str) -> Text {
  match self {
    :nameplate => unicode.truncate(name, longest_nameplate)
    :charm => initials(name)
  }
}

// Mr Li and Mrs Öz get ML and MÖ, since both would otherwise be Mr.
fn initials(name: Str) -> Text {
  parts = unicode.words(name)
  if parts.size < 2 { return unicode.first_graphemes(name, 2) }
  unicode.first_graphemes(parts[0], 1) + unicode.first_graphemes(parts[parts.size - 1], 1)
}
