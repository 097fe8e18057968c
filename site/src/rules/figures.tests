import ./helpers { Few, among_few }

test "the figures count only the necklaces that are up" {
  plan = lifting.lift_all(helpers.favors("ab ab ab ab ba bc bc ca ca"))
  a_to_b = Favor { helper: 0, helped: 1 }
  expect tally(plan, 1, a_to_b) == Tally { times: 4, in_necklaces: 1, hanging: 3 }
  expect tally(plan, 2, a_to_b) == Tally { times: 4, in_necklaces: 3, hanging: 1 }
  expect standing(plan, 1, 0)
    == Standing { gave: 4, received: 3, gave_hanging: 3, received_hanging: 2 }
}

test "at every stage, the two tables agree with each other and with the necklaces" (
  pairs: List<(Few, Few)>,
  neighbor: Few,
) {
  plan = lifting.lift_all(among_few(pairs))
  for lifted in 0..=plan.necklaces.size {
    given =
      List.filled_by(5, other => tally(plan, lifted, Favor { helper: neighbor, helped: other }))
    taken =
      List.filled_by(5, other => tally(plan, lifted, Favor { helper: other, helped: neighbor }))
    expect standing(plan, lifted, neighbor) == Standing {
      gave: given.sum(each => each.times),
      received: taken.sum(each => each.times),
      gave_hanging: given.sum(each => each.hanging),
      received_hanging: taken.sum(each => each.hanging),
    }

    worn = plan.necklaces[..lifted].filter(each => each.round.any(step => step.helper == neighbor))
    expect given.sum(each => each.in_necklaces) == worn.sum(each => each.laps)
  }
}
