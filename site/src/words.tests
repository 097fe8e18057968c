import ./rules/helpers

fn summary_of(shorthand: Str, lifted: Int) -> Text {
  summary(lifting.lift_all(helpers.favors(shorthand)), lifted)
}

expect summary_of("", 0) == "No favors hang here yet. Who helped whom?"
expect summary_of("ab", 0) == "1 favor flowed onward. Nothing has come back around yet."

expect summary_of("ab ba", 0)
  == "2 favors hang between the balconies. 1 necklace is hiding among them."

expect summary_of("ab bc ca", 1) == "All 3 favors came back around."
expect summary_of("ab ab ba", 1) == "2 of 3 favors came back around, and 1 flowed onward."

expect warning(1).contains("so 1 favor would go. Undo brings it back only until a reload.")
expect warning(0).contains("so its houses and 0 favors would go.")
expect warning(0).ends_with("Share keeps a copy, once there’s a favor.")

expect title(helpers.month("2026-03")) == "March 2026"
expect title(helpers.months("2026-01", "2026-12")) == "2026"
expect title(helpers.months("2025-12", "2026-03")) == "December 2025 to March 2026"
expect title(helpers.months("2025-01", "2026-12")) == "January 2025 to December 2026"

test "favors that are spread over many months are told as one stretch" {
  dates = ["2026-04-02", "2025-11-30", "2026-01-01", "2026-04-30", "2026-02-01"]
  spread = dates.flat_map(date => helpers.dated(date, "ab"))
  expect whereabouts(spread[..4])
    == "2 favors are in April 2026, 1 in January 2026, 1 in November 2025."
  expect whereabouts(spread + helpers.undated("ab ba"))
    == "5 favors are from November 2025 to April 2026, 2 under “No date”."
}
