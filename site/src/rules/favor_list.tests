import ./helpers { favors }

test "lines may use commas, semicolons or tabs, and leave out a count of one" {
  read = add_to(Street(), "Ada, Ben, 2\r\n\r\nben;Cleo\nCleo\tSmith, J\t\t\n\"Smith, J\",Ada,1")
  expect read.names.values() == ["Ada", "Ben", "Cleo", "Smith, J"]
  expect read.favors == favors("ab ab bc cd da")
}

test "a list is added to the favors that are there" {
  expect add_to(add_to(Street(), "Ada, Ben"), "Ben, Ada").favors == favors("ab ba")
}

test "a bad line is reported by its number, counting blank ones" {
  line = each(
    "Ada",
    "Ada, Ben, 0",
    "Ada, Ben, -1",
    "Ada, Ben, two",
    "Ada, Ben, 1, 2",
    "Ada, ada",
    ", Ben",
    "\"Ada, Ben",
  )
  expect add_to(Street(), "Ada, Ben\n\n{line}") fails BadLine { number: 3, .. }
}
