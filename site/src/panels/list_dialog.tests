import test_tabs
import ../helpers {
  bead_count, beads_in, names, open_list, open_new_street, paste_list, refusals, the_pair,
}

with test_tabs

test "a pasted list is hung whole or not at all, and outlasts its dialog" {
  tab = open_new_street()
  tab.click("Or paste a whole list")
  tab.type("List of favors", "Uma, Vic, 3\nVic, Uma, lots")
  tab.click("Hang them up")
  expect refusals(tab) == ["Line 2: “lots” isn't a number from 1 to 999."]
  tab.type("List of favors", "Uma, Vic, 3\nVic, Uma, 2")
  tab.press("escape")
  expect bead_count(tab) == 0
  tab.click("Or paste a whole list")
  tab.click("Hang them up")
  expect tab.is_visible("Hung 5 favors.")
  expect names(tab) == "Uma Vic" and beads_in(tab, ".strings") == "ab3 ba2"
}

test "a refused list and its refusal outlast Cancel, and the refusal goes once the list is edited" {
  reason = "Line 1: Write it like this: Ada, Ben, 3, 2026-03-14"
  tab = open_list(the_pair)
  paste_list(tab, "Ada")
  expect refusals(tab) == [reason]
  tab.click("Cancel")
  expect refusals(tab).is_empty()
  tab.click("Or paste a whole list")
  expect tab.value("List of favors") == "Ada" and refusals(tab) == [reason]
  tab.type("List of favors", "Ada, Ben")
  expect refusals(tab).is_empty()
}
