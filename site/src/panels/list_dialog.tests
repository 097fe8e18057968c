import test_tabs
import ../helpers { bead_count, beads_in, names, open_new_street, refusals }

with test_tabs

test "a pasted list is hung whole or not at all, and outlasts its dialog" {
  tab = open_new_street()
  tab.click("Or paste a whole list")
  tab.type("List of favors", "Uma, Vic, 3\nVic, Uma, lots")
  tab.click("Hang them up")
  expect refusals(tab) == ["Line 2: “lots” isn't a number from 1 to 999."]
  tab.type("List of favors", "Uma, Vic, 3\nVic, Uma, 2")
  tab.press("escape")
  expect bead_count(tab) == 0
  tab.click("Or paste a whole list")
  tab.click("Hang them up")
  expect tab.is_visible("Hung 5 favors.")
  expect names(tab) == "Uma Vic" and beads_in(tab, ".strings") == "ab3 ba2"
}
