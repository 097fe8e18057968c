import ./helpers { favors }

test "a necklace has as many laps as its thinnest string has beads" {
  var hanging = favors("ab ab ab bc bc ca ca ca ca cd")
  necklace = lift(favors("ab bc ca"), edit hanging)
  expect necklace.laps == 2
  expect necklace.beads == favors("ab bc ca ab bc ca")
  expect hanging == favors("ab ca ca cd")
}

test "favors that go the other way round stay on their strings" {
  var hanging = favors("ba cb ac ab bc ca")
  expect lift(favors("ab bc ca"), edit hanging).laps == 1
  expect hanging == favors("ba cb ac")
}
