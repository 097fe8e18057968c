import ./helpers { favors }

expect shortest_loop([]) is none
expect shortest_loop(favors("ab ba")) == favors("ab ba")

test "a triangle is only a loop if its favors all point the same way round" {
  expect shortest_loop(favors("ab bc ac")) is none
  expect shortest_loop(favors("ca bc ab")) == favors("ab bc ca")
}

test "a short loop beats a long one that was entered first" {
  expect shortest_loop(favors("ab bc cd da db")) == favors("bc cd db")
}

test "a tie goes to the loop with the lowest numbered neighbor" {
  expect shortest_loop(favors("bc cd db ac da")) == favors("ac cd da")
}

test "a loop can take in a full street" {
  ring = List.filled_by(24, i => Favor { helper: i, helped: (i + 1) % 24 })
  expect shortest_loop(ring.reversed()) == ring
}
