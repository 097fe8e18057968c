import test_tabs { BrowserTab, css, role, wait }
import ../helpers {
  bead_count, beads_in, choose, column, hang, lift_everything, names, open_link_to, open_list,
  open_menu, open_street, remove_in, rename_in, the_list, the_pair, two_full_months,
}

with test_tabs

test "the favors' table says where every bead is" {
  tab = open_street()
  expect column(tab, 5) == column(tab, 3)
  lift_everything(tab)
  expect column(tab, 1)
    == "Ada Ben Ben Cleo Cleo Cleo Dev Dev Elif Elif Femi Femi Greta Greta Hugo Hugo Ines"
  expect column(tab, 2)
    == "Ben Cleo Dev Ada Dev Elif Elif Ines Dev Femi Greta Hugo Ada Hugo Cleo Ines Greta"
  expect column(tab, 3) == "5 3 3 3 3 2 6 3 4 5 4 3 2 4 2 6 4"
  expect column(tab, 4) == "5 3 2 3 0 2 6 0 4 4 2 2 2 4 2 4 4"
  expect column(tab, 5) == "0 0 1 0 3 0 0 3 0 1 2 1 0 0 0 2 0"
}

test "lifting changes what's on the strings, but nobody's given minus received" {
  tab = open_street()
  tab.click(role(:tab, "Given and received"))
  balances = "0 +1 +3 −1 +1 +2 −2 +1 −5"
  expect column(tab, 6) == balances
  lift_everything(tab)
  expect column(tab, 1) == "Ada Ben Cleo Dev Elif Femi Greta Hugo Ines"
  expect column(tab, 2) == "5 6 8 9 9 7 6 8 4"
  expect column(tab, 3) == "5 5 5 10 8 5 8 7 9"
  expect column(tab, 4) == "0 1 3 3 1 3 0 2 0"
  expect column(tab, 5) == "0 0 0 4 0 1 2 1 5"
  expect column(tab, 6) == balances
}

test "the tables cover the period that they name, apart from the all-time column" {
  tab = open_list(the_list)
  choose(tab, "March 2026")
  expect tab.texts(css(".card h2")) == ["March 2026"]
  expect (column(tab, 1), column(tab, 3)) == ("Ada Ben Cleo", "2 1 1")
  tab.click(role(:tab, "Given and received"))
  expect column(tab, 6) == "+1 −1 0 0" and column(tab, 7) == "−2 +1 +3 −2"
  lift_everything(tab)
  expect column(tab, 6) == "+1 −1 0 0" and column(tab, 7) == "−2 +1 +3 −2"
}

test "the all-time column is there even when All time is too large to show" {
  tab = open_list(two_full_months)
  tab.click(role(:tab, "Given and received"))
  expect column(tab, 6) == "−600 +600" and column(tab, 7) == "+404 −404"
}

test "the all-time column and the menus are in sight in a narrow window" {
  tab = open_street()
  tab.resize(1100, 800)
  tab.click(role(:tab, "Given and received"))
  (card, menu) = (tab.bounding_box(css("section.card")), tab.bounding_box("Change Ada"))
  expect menu.x + menu.width <= card.x + card.width
}

test "while the second necklace rises, the tables count only the first" {
  tab = open_street()
  tab.click("Lift the necklaces")
  wait(3s)
  expect column(tab, 4) == "0 0 0 0 0 0 4 0 4 0 0 0 0 0 0 0 0"
  tab.click(role(:tab, "Given and received"))
  expect column(tab, 4) == "5 6 8 5 5 7 6 8 4"
}

test "one fewer works on beads that are in a necklace, and stops at the last one" {
  tab = open_street()
  lift_everything(tab)
  expect not tab.is_disabled("One fewer from Ben to Dev")
  tab.click("One fewer from Greta to Ada")
  expect bead_count(tab) == 61 and tab.is_disabled("One fewer from Greta to Ada")
}

test "a row's buttons change its string and no other" {
  tab = open_street()
  tab.click("One more from Ada to Ben")
  tab.click("One fewer from Ben to Cleo")
  tab.click("Remove all from Ben to Dev")
  expect tab.is_visible("Removed 3 favors from Ben to Dev.")
  expect beads_in(tab, ".strings").starts_with("ab6 bc2 ca3") and bead_count(tab) == 59
}

test "one more is refused once the street has no room for undated favors" {
  full = "The street has room for 999 favors with no date."
  tab = open_street()
  tab.type("When?", "")
  hang(tab, "Ada", "Jun", times: "936")
  tab.click("One more from Ada to Ben")
  expect bead_count(tab) == 999 and not tab.is_visible(full)
  tab.click("One more from Ada to Ben")
  expect bead_count(tab) == 999 and tab.is_visible(full)
}

test "a neighbor who's removed takes their favors, and Undo brings it all back" {
  tab = open_street()
  remove_in(tab, "Dev")
  expect tab.is_visible("Removed Dev, and 19 favors.")
  expect names(tab) == "Ada Ben Cleo Elif Femi Greta Hugo Ines" and bead_count(tab) == 43
  tab.click("Undo")
  expect names(tab).starts_with("Ada Ben Cleo Dev") and bead_count(tab) == 62
}

test "a neighbor's menu closes when another tab opens a street that has someone in their turn" {
  tab = open_list("Ada, Ben, 2\nCleo, Ada")
  open_menu(tab, "Cleo")
  expect tab.count(role(:menuitem)) == 4
  _ = open_link_to("Vic, Uma\nXi, Uma, 9")
  expect tab.count(role(:menuitem)) == 0 and names(tab) == "Vic Uma Xi" and bead_count(tab) == 10
}

test "a neighbor's menu stays open if another tab respells him, and closes if it renames him" {
  (name, items) = each(("BEN", 4), ("Benny", 0))
  tab = open_list(the_pair)
  open_menu(tab, "Ben")
  rename_in(open_street(), "Ben", name)
  expect tab.count(role(:menuitem)) == items
}
