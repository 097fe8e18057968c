import test_tabs
import ../helpers { choose, hang, open_list, paste_list, the_list, two_full_months }

with test_tabs

test "the page says where an entry went, just if that's outside the period" {
  (when, told) = each(
    ("2026-04-02", "Dev helped Elif once. 1 favor is in April 2026."),
    ("", "Dev helped Elif once. 1 favor is under “No date”."),
    ("2026-03-31", "Dev helped Elif once."),
  )
  tab = open_list(the_list)
  choose(tab, "March 2026")
  tab.type("When?", when)
  hang(tab, "Dev", "Elif")
  expect tab.is_visible(told)
}

test "the page says where a list's favors went, leaving out those on show and the earlier ones" {
  tab = open_list(the_list)
  choose(tab, "March 2026")
  paste_list(tab, the_list)
  expect tab.is_visible(
    "Hung 12 favors. 4 favors are in April 2026, 1 in December 2025, 3 under “No date”."
  )
}

test "when a list outgrows the period, the page goes by the one that it then shows" {
  tab = open_list(two_full_months)
  expect tab.is_visible("Hung 1,604 favors. 999 favors are in January 2026, 5 under “No date”.")
}
