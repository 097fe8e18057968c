import ./helpers { Few, When, dated, favors, month, months, undated }
import ./lifting { lift_all }

fn kept() -> List<DatedFavor> {
  dated("2026-03-01", "ab ab")
    + undated("cd")
    + dated("2025-12-31", "da")
    + dated("2026-04-01", "ba")
    + dated("2026-03-31", "ca")
    + dated("2025-03-14", "bc")
}

test "a period has the favors of its first and last days, and none from beyond them" {
  expect Period.all_time.beads(kept()) == favors("ab ab cd da ba ca bc")
  expect Period.no_date.beads(kept()) == favors("cd")
  expect month("2026-03").beads(kept()) == favors("ab ab ca")
  expect months("2025-12", "2026-03").beads(kept()) == favors("ab ab da ca")
  expect Period.year(2025).beads(kept()) == favors("da bc")
  expect month("2026-02").beads(kept()).is_empty()
}

test "each month and year that has favors is offered once, between All time and No date" {
  expect offered([]) == [:all_time, :no_date]
  expect offered(kept()) == [
    :all_time,
    months("2026-01", "2026-12"),
    month("2026-04"),
    month("2026-03"),
    months("2025-01", "2025-12"),
    month("2025-12"),
    month("2025-03"),
    :no_date,
  ]
}

test "a period's necklaces are those of its favors alone, whatever their days and their order" (
  entered: List<(Few, Few, When)>,
) {
  all = entered.map(((helper, helped, when)) => DatedFavor { day: when.day(), helper, helped })
  winter: List<When> = [:new_years_eve, :first_of_march, :last_of_march]
  alone = entered
    .filter(each => winter.has(each.2))
    .map(((helper, helped, _)) => Favor { helper, helped })
  expect lift_all(months("2025-12", "2026-03").beads(all)).necklaces
    == lift_all(alone.sorted()).necklaces
}
