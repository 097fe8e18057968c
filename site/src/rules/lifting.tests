import ./helpers { Few, among_few, favors }

test "an empty street has no necklaces" { expect lift_all([]).necklaces.is_empty() }

test "a swap is lifted before a triangle that wants the same bead" {
  lifting = lift_all(favors("ab bc ca ba"))
  expect lifting.necklaces.map(each => each.round) == [favors("ab ba")]
  expect lifting.strings == [favors("ab bc ca ba"), favors("bc ca")]
}

test "one string can give beads to several necklaces, and keep some" {
  lifting = lift_all(favors("cd da ab ab ab ab bc bc ca ba"))
  expect lifting.necklaces.map(each => each.round)
    == [favors("ab ba"), favors("ab bc ca"), favors("ab bc cd da")]
  expect lifting.strings[3] == favors("ab")
}

test "a loop that can be gone round three times is one necklace" {
  lifting = lift_all(favors("ab bc ca bc ca ab ca ab bc ab"))
  expect lifting.necklaces.map(each => (each.round, each.laps)) == [(favors("ab bc ca"), 3)]
}

test "the order in which favors are entered doesn't change the necklaces" (
  pairs: List<(Few, Few)>,
) {
  entered = among_few(pairs)
  expect lift_all(entered).necklaces == lift_all(entered.reversed()).necklaces
}

test "a full street with 999 favors is lifted to the end" {
  // Each neighbor helps the next eleven, so there are many triangles and no swaps.
  entered = List.filled_by(999, i => Favor { helper: i % 24, helped: (i + 1 + i / 24 % 11) % 24 })
  lifting = lift_all(entered)
  remaining = lifting.strings[lifting.necklaces.size]
  expect lifting.necklaces[0].round.size == 3
  expect lifting.necklaces.sum(each => each.beads.size) + remaining.size == 999
}
