import test_tabs { BrowserTab, css }
import ../helpers {
  bead_count, beads_in, choose, diary, lift_everything, merge_in, necklace, open_list, open_street,
  paste_list, period, refusals, remove_in, rename_in, replace_with_new_street, save_date,
  start_redating, the_list, the_pair, two_full_months,
}

with test_tabs

const gone = "Those favors are no longer here as they were."

test "a row can be given a date or moved, which merges it and changes no bead of All time" {
  tab = open_list(the_list)
  choose(tab, "No date")
  start_redating(tab, "from Cleo to Dev, No date")
  save_date(tab, "2026-03-14")
  expect period(tab) == "No date" and bead_count(tab) == 0
  expect tab.is_visible("The date is now 14 March 2026. 3 favors are in March 2026.")
  choose(tab, "March 2026")
  expect bead_count(tab) == 7

  choose(tab, "All time")
  start_redating(tab, "from Ada to Ben, 20 April 2026")
  expect tab.value("New date") == "2026-04-20"
  save_date(tab, "2026-03-01")
  expect tab.is_visible("The date is now 1 March 2026.")
  expect diary(tab).size == 6 and diary(tab)[4] == "1 March 2026, Ada, Ben, 3"
  lift_everything(tab)
  expect beads_in(tab, necklace(1)) == "ab3 ba3" and beads_in(tab, ".strings") == "bc1 ca1 cd3 da1"
}

test "a date can be cleared, and Undo and Redo keep the dates" {
  tab = open_list(the_list)
  choose(tab, "April 2026")
  before = diary(tab)
  start_redating(tab, "from Ben to Ada, 1 April 2026")
  if each(false, true) { save_date(tab, "") } else { tab.click("Clear the date") }
  expect tab.is_visible("The date is cleared. 3 favors are under “No date”.")
  tab.click("Undo")
  expect diary(tab) == before
  tab.click("Redo")
  expect diary(tab) == ["20 April 2026, Ada, Ben, 1"]
}

test "a row can't move to a full month or a far year, but can move within a full month" {
  set_time_limit(2m)
  tab = open_list(two_full_months)
  start_redating(tab, "from Ben to Ada, 10 February 2026")
  for (date, reason) in [
    ("2026-01-31", "A month has room for 999 favors."),
    ("2100-01-01", "A date has to be from 2000 to 2099."),
  ] {
    save_date(tab, date)
    expect refusals(tab) == [reason] and bead_count(tab) == 600
  }

  tab.click("Cancel")
  choose(tab, "January 2026")
  start_redating(tab, "from Ada to Ben, 10 January 2026")
  save_date(tab, "2026-01-31")
  expect diary(tab) == ["31 January 2026, Ada, Ben, 999"]
}

test "a new date takes in what another tab has added to its row" {
  tab = open_list("Ada, Ben, 2026-03-01")
  start_redating(tab, "from Ada to Ben, 1 March 2026")
  other = open_street()
  other.click("One more from Ada to Ben")
  save_date(tab, "2026-03-02")
  expect diary(other) == ["2 March 2026, Ada, Ben, 2"]
}

test "whatever another tab saves, a new date never falls on other favors" {
  set_time_limit(2m)
  (houses, date) = each(
    (`[0,"Ada"],[1,"Ben"]`, "2026-03-09"),
    (`[0,"Uma"],[1,"Ben"]`, "2026-03-01"),
    (`[0,"Ada"],[1,"Vic"]`, "2026-03-01"),
  )
  other = `{"names":[` + houses + `],"favors":[{"helper":0,"helped":1,"day":"` + date + `"}]}`
  tab = open_list("Ada, Ben, 2026-03-01")
  start_redating(tab, "from Ada to Ben, 1 March 2026")
  tab.store(:local, "street", other, is_heard: each(true, false))
  save_date(tab, "2026-03-02")
  expect tab.is_visible(gone)
  expect tab.stored(:local, "street") == other
}

test "a new date doesn't fall on the same row of another tab's new street" {
  (tab, other) = (open_list("Ada, Ben, 2, 2026-03-01"), open_street())
  start_redating(tab, "from Ada to Ben, 1 March 2026")
  replace_with_new_street(other)
  paste_list(other, "Ada, Ben, 7, 2026-03-01\nUma, Vic")
  save_date(tab, "2026-05-05")
  expect diary(other) == ["1 March 2026, Ada, Ben, 7", "No date, Uma, Vic, 1"]
  expect tab.is_visible(gone)
}

test "a new date takes in a pasted row, unless its own or a neighbor was removed first" {
  (tab, other) = (open_list("Ada, Ben, 2, 2026-03-01"), open_street())
  start_redating(tab, "from Ada to Ben, 1 March 2026")
  removed = each("nothing", "Ben", "the row")
  if removed == "Ben" { remove_in(other, "Ben") }
  if removed == "the row" { other.click("Remove all from Ada to Ben") }
  paste_list(other, "Ada, Ben, 7, 2026-03-01")
  save_date(tab, "2026-05-05")
  if removed == "nothing" {
    expect diary(other) == ["5 May 2026, Ada, Ben, 9"]
    return
  }

  expect diary(other) == ["1 March 2026, Ada, Ben, 7"] and tab.is_visible(gone)
  tab.click("Cancel")
  start_redating(tab, "from Ada to Ben, 1 March 2026")
  save_date(tab, "2026-05-05")
  expect diary(other) == ["5 May 2026, Ada, Ben, 7"]
}

// Begins to change the date of the row from Ada to Ben, and returns that tab and a second one.
fn half_redate_the_pair() -> (BrowserTab, BrowserTab) {
  tab = open_list(the_pair)
  start_redating(tab, "from Ada to Ben, 1 March 2026")
  tab.type("New date", "2026-05-05")
  (tab, open_street())
}

test "a new date is saved if another tab respells its neighbor, but not if it renames him" {
  (name, is_refused, day) = each(("BEN", false, "5 May 2026"), ("Benny", true, "1 March 2026"))
  (tab, other) = half_redate_the_pair()
  rename_in(other, "Ben", name)
  tab.click("Save")
  expect tab.is_visible(gone) == is_refused
  expect diary(other) == ["{day}, Ada, {name}, 2", "1 March 2026, Ada, Cleo, 3"]
}

test "a new date takes in the favors that another tab merges into its row" {
  (tab, other) = half_redate_the_pair()
  merge_in(other, "Cleo", "Ben")
  tab.click("Save")
  expect diary(other) == ["5 May 2026, Ada, Ben, 5"]
}

test "a new date is refused once another tab has merged or moved its row, even if that's undone" {
  (tab, other) = half_redate_the_pair()
  if each(false, true) {
    merge_in(other, "Ben", "Cleo")
  } else {
    start_redating(other, "from Ada to Ben, 1 March 2026")
    save_date(other, "2026-04-04")
  }

  other.click("Undo")
  tab.click("Save")
  expect refusals(tab) == [gone]
  expect diary(other) == ["1 March 2026, Ada, Ben, 2", "1 March 2026, Ada, Cleo, 3"]
}

test "a new date says at once that its row has gone, and again when its neighbor has" {
  (tab, other) = half_redate_the_pair()
  other.click("Remove all from Ada to Ben")
  expect refusals(tab) == [gone]
  tab.type("New date", "2026-05-06")
  expect refusals(tab).is_empty()
  remove_in(other, "Ben")
  expect refusals(tab) == [gone]
  tab.type("New date", "2026-05-07")
  tab.click("Clear the date")
  expect refusals(tab) == [gone]
}
