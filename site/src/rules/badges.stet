// What's written over a house or on a charm, where a whole name may not fit.
import unicode
import ./favor { Neighbor }
import ./names { as_drawn, legible, likeness, visible }

const longest_nameplate = 12

pub type Badge = nameplate | charm

pub fn Badge.texts(self, names: Map<Neighbor, Text>) -> Map<Neighbor, Text> {
  claim result.keys() == names.keys()
  claim are_told_apart(result, names)
  claim every neighbor, name in names {
    @clashes(name, names) or result.get(neighbor) == @usual(name)
  }

  clashing = @find_clashing(names)
  sharers = @count_sharers(clashing.values())

  // A text that clashes with nobody's is taken from the start, wherever its house is in the row.
  var taken = Set<Text>()
  for neighbor, name in names {
    invariant every other, own in names {
      _rest.has(other) or clashing.has(other) or taken.has(as_drawn(@usual(own)))
    }

    if not clashing.has(neighbor) { taken.add(as_drawn(@usual(name))) }
  }

  var texts = Map<Neighbor, Text>()
  for place, neighbor in names.keys() {
    invariant texts.keys() == names.keys()[..place]
    invariant every other, own in names { clashing.has(other) or taken.has(as_drawn(@usual(own))) }
    invariant every other, text in texts {
      taken.has(as_drawn(text)) and (clashing.has(other) or text == @usual(names[other]))
    }

    invariant every one, text in texts {
      every other, own in names {
        not clashing.has(one) or clashing.has(other) or as_drawn(text) != as_drawn(@usual(own))
      }
    }

    invariant are_told_apart(texts, names)

    name = names[neighbor]
    text = if clashing.has(neighbor) { @choose(name, sharers, place, taken) } else { @usual(name) }
    prove every other, earlier in texts {
      likeness(names[other]) == likeness(name) or as_drawn(earlier) != as_drawn(text)
    }

    taken.add(as_drawn(text))
    texts[neighbor] = text
  }

  texts
}

// Two neighbors only look the same if their names count as the same.
spec fn are_told_apart(texts: Map<Neighbor, Text>, names: Map<Neighbor, Text>) -> Bool {
  every one, text in texts {
    every other, other_text in texts {
      likeness(names[one]) == likeness(names[other]) or as_drawn(text) != as_drawn(other_text)
    }
  }
}

fn Badge.find_clashing(self, names: Map<Neighbor, Text>) -> Map<Neighbor, Text> {
  claim every neighbor, name in names { result.has(neighbor) == @clashes(name, names) }

  everyone = names.map((_, name) => (likeness(name), as_drawn(@usual(name))))
  names.filter((_, name) => {
    (who, drawn) = (likeness(name), as_drawn(@usual(name)))
    everyone.any(((other, other_drawn)) => other != who and other_drawn == drawn)
  })
}

spec fn Badge.clashes(self, name: Str, names: Map<Neighbor, Text>) -> Bool {
  any _, other in names {
    likeness(other) != likeness(name) and as_drawn(@usual(other)) == as_drawn(@usual(name))
  }
}

fn Badge.usual(self, name: Str) -> Text {
  match self {
    :nameplate => unicode.truncate(legible(name), longest_nameplate)
    :charm => initials(legible(name))
  }
}

// Mr Li and Mrs Öz get ML and MÖ, since both would otherwise be Mr.
fn initials(name: Str) -> Text {
  parts = unicode.words(name)
  if parts.size < 2 { return unicode.first_graphemes(name, 2) }
  unicode.first_graphemes(parts[0], 1) + unicode.first_graphemes(parts[parts.size - 1], 1)
}

fn Badge.choose(self, name: Str, sharers: Map<Text, Int>, place: Int, taken: Set<Text>) -> Text {
  claim not taken.has(as_drawn(result))

  for text in @abridgments(name).sorted_by(text => sharers[as_drawn(text)]) + [@usual(name)] {
    if not taken.has(as_drawn(text)) { return text }
  }

  // Fewer than 24 texts are taken, so the number has two digits at most.
  var number = place + 1
  loop {
    text = if self == :charm { "#{number}" } else { "{@start(visible(name))} #{number}" }
    if not taken.has(as_drawn(text)) { return text }
    number += 1
  }
}

// How many of these names each abridgment could stand for.
fn Badge.count_sharers(self, names: [Text]) -> Map<Text, Int> {
  var sharers = Map<Text, Int>()
  for name in names {
    for drawn in Set.of(@abridgments(name).map(text => as_drawn(text))) { sharers.increment(drawn) }
  }

  sharers
}

// The start of a name, with each of its later pieces in turn. Those that begin a word come first.
fn Badge.abridgments(self, name: Str) -> List<Text> {
  whole = visible(name)
  (start, letters) = (@start(whole), unicode.graphemes(whole).list())
  var at_words = List<Text>(), inside_words = List<Text>()
  for i in unicode.grapheme_count(start)..letters.size {
    if letters[i] == " " { continue }
    text = start + unicode.trim(@piece(letters[i..].join("")))

    // Once a piece has reached the end of the name, a shorter one would only say less.
    longer = letters[i - 1..].join("")
    if letters[i - 1] == " " {
      at_words.push(text)
    } else if @piece(longer) != longer {
      inside_words.push(text)
    }
  }

  at_words + inside_words
}

fn Badge.start(self, name: Str) -> Text {
  match self {
    :nameplate => unicode.truncate(name, longest_nameplate / 2)
    :charm => unicode.first_graphemes(name, 1)
  }
}

// A piece has no "…" of its own, which would make two of them differ without saying how.
fn Badge.piece(self, rest: Str) -> Text {
  match self {
    :nameplate => unicode.truncate(rest, longest_nameplate / 2, ellipsis: "")
    :charm => unicode.first_graphemes(rest, 2)
  }
}
