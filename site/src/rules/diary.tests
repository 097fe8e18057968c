import ./helpers { day, favors, undated }

fn on(written: Str, shorthand: Str) -> List<DatedFavor> {
  favors(shorthand).map(each => each.on(day(written)))
}

test "the newest rows come first and the undated last, then by the helper's turn and the helped's" {
  entered =
    undated("ba ab") + on("2025-12-31", "ab") + on("2026-03-01", "ba ac ab ac") + undated("ba")
  found = rows(entered + on("2026-02-28", "ab"))
  expect found.map(row => row.favor)
    == on("2026-03-01", "ab ac ba")
      + on("2026-02-28", "ab")
      + on("2025-12-31", "ab")
      + undated("ab ba")
  expect found.map(row => row.times) == [1, 2, 1, 1, 1, 1, 2]
}

expect rows([]).is_empty()
