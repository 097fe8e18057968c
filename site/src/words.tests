import ./rules/helpers

fn summary_of(shorthand: Str, lifted: Int) -> Text {
  summary(lifting.lift_all(helpers.favors(shorthand)), lifted)
}

expect summary_of("", 0) == "No favors hang here yet. Who helped whom?"
expect summary_of("ab", 0) == "1 favor flowed onward. Nothing has come back around yet."

expect summary_of("ab ba", 0)
  == "2 favors hang between the balconies. 1 necklace is hiding among them."

expect summary_of("ab bc ca", 1) == "All 3 favors came back around."
expect summary_of("ab ab ba", 1) == "2 of 3 favors came back around, and 1 flowed onward."

expect warning(1).contains("so 1 favor would go. Undo brings it back only until a reload.")
expect warning(0).contains("so its houses and 0 favors would go.")
expect warning(0).ends_with("Share keeps a copy, once there’s a favor.")

expect title(helpers.month("2026-03")) == "March 2026"
expect title(helpers.months("2026-01", "2026-12")) == "2026"
expect title(helpers.months("2025-12", "2026-03")) == "December 2025 to March 2026"
expect title(helpers.months("2025-01", "2026-12")) == "January 2025 to December 2026"
