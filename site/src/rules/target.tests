import ./helpers { dated, favors }

const row = dated("2026-03-01", "ab")[0]

fn houses(names: Str) -> Map<Neighbor, Text> {
  words = names.words().list()
  Map.of_pairs(List.filled_by(words.size, i => (Neighbor(i), Text(words[i]))))
}

// Every concern that involves Ben, who has the second turn.
fn about_ben() -> Concern {
  each(
    Concern.neighbor(1),
    :string(favors("ab")[0]),
    :string(favors("ba")[0]),
    :row(row),
    :merge([1]),
  )
}

test "a neighbor is lost with their turn, their name or their street, but not with a bystander" {
  meant = Target(about_ben(), houses("Ada Ben Cleo"), 7)
  expect not meant.has_lost_neighbor(houses(each("Ada Ben", "Ada Ben Dev")), 7)
  expect meant.has_lost_neighbor(houses(each("Ada", "Ada Benny Cleo", "Ada Cleo Ben")), 7)
  expect meant.has_lost_neighbor(houses("Ada Ben Cleo"), 8)
}

test "only a merge loses a neighbor to a new spelling" {
  concern = about_ben()
  meant = Target(concern, houses("Ada Ben"), 0)
  expect meant.has_lost_neighbor(houses("Ada BEN"), 0) == (concern is :merge(_))
}

test "only a new date needs its row" {
  concern = about_ben()
  meant = Target(concern, houses("Ada Ben"), 0)
  expect not meant.has_lost_row([row])
  expect meant.has_lost_row(dated("2026-03-02", "ab")) == (concern is :row(_))
}
