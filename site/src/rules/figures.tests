import ./helpers

test "the figures count only the necklaces that are up" {
  plan = lifting.lift_all(helpers.favors("ab ab ab ab ba bc bc ca ca"))
  a_to_b = Favor { helper: 0, helped: 1 }
  expect tally(plan, 1, a_to_b) == Tally { times: 4, in_necklaces: 1, hanging: 3 }
  expect tally(plan, 2, a_to_b) == Tally { times: 4, in_necklaces: 3, hanging: 1 }
  expect standing(plan, 1, 0)
    == Standing { gave: 4, received: 3, gave_hanging: 3, received_hanging: 2 }
}
