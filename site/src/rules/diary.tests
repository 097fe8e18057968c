import ./helpers { dated, undated }

test "the newest rows come first and the undated last, then by the helper's turn and the helped's" {
  entered = undated("ba ab")
    + dated("2025-12-31", "ab")
    + dated("2026-03-01", "ba ac ab ac")
    + undated("ba")
  found = rows(entered + dated("2026-02-28", "ab"))
  expect found.map(row => row.favor)
    == dated("2026-03-01", "ab ac ba")
      + dated("2026-02-28", "ab")
      + dated("2025-12-31", "ab")
      + undated("ab ba")
  expect found.map(row => row.times) == [1, 2, 1, 1, 1, 1, 2]
}

expect rows([]).is_empty()
