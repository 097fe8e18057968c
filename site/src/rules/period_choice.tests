import ./helpers { day, month }

test "the page opens on All time while that fits, and then on the latest month" {
  var street = Street()
  expect opening_period(street) == :all_time
  _ = street.record("Ada", "Ben", 1, day: day("2099-01-01"))
  _ = street.record("Ada", "Ben", 997, day: day("2025-12-31"))
  _ = street.record("Ada", "Ben", 1)
  expect opening_period(street) == :all_time
  _ = street.record("Ada", "Ben", 1)
  expect opening_period(street) == month("2099-01")
}
