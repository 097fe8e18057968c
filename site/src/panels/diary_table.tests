import test_tabs { css }
import ../helpers { choose, diary, open_list, the_list }

with test_tabs

test "the Diary has a row for each day, helper and helped, with the newest first" {
  expect diary(open_list(the_list)) == [
    "20 April 2026, Ada, Ben, 1",
    "1 April 2026, Ben, Ada, 3",
    "31 March 2026, Cleo, Ada, 1",
    "14 March 2026, Ben, Cleo, 1",
    "1 March 2026, Ada, Ben, 2",
    "31 December 2025, Dev, Ada, 1",
    "No date, Cleo, Dev, 3",
  ]
}

test "rows of one day go by turn, and not by name or by when they were entered" {
  tab = open_list(
    "Zed, Mo, 2026-03-01\nAl, Zed, 2026-03-01\nZed, Al, 2026-03-01\nZed, Mo, 2026-03-01"
  )
  expect diary(tab)
    == ["1 March 2026, Zed, Mo, 2", "1 March 2026, Zed, Al, 1", "1 March 2026, Al, Zed, 1"]
}

test "the Diary covers just the period, in which One more repeats the latest date" {
  tab = open_list(the_list)
  choose(tab, "March 2026")
  tab.click("One more from Ada to Ben")
  expect diary(tab)
    == ["31 March 2026, Cleo, Ada, 1", "14 March 2026, Ben, Cleo, 1", "1 March 2026, Ada, Ben, 3"]
}

test "sorting by day goes by the calendar, and not by how a day is written" {
  tab = open_list(the_list)
  tab.click("Diary")
  tab.click("Day")
  expect tab.texts(css("tbody tr > :first-child")).filter(day => day != "No date") == [
    "31 December 2025", "1 March 2026", "14 March 2026", "31 March 2026", "1 April 2026",
    "20 April 2026",
  ]
}
