import test_tabs { css }
import ./helpers {
  bead_count, beads_in, caption, choose, hang, lift_everything, necklace, open_list, open_street,
  pick_example,
}

with test_tabs

test "someone starts their own street, and closes its first loop" {
  tab = open_street()
  lift_everything(tab)
  tab.click("New street")
  expect caption(tab) == "No favors hang here yet. Who helped whom?"
  expect tab.is_focused("Who helped?")
  hang(tab, "Uma", "Vic", times: "3")
  hang(tab, "Vic", "Wen", times: "2")
  expect tab.is_disabled("Lift the necklaces")
  hang(tab, "Wen", "Uma", times: "2")
  lift_everything(tab)
  expect beads_in(tab, necklace(1)) == "ab2 bc2 ca2" and beads_in(tab, ".strings") == "ab1"
}

test "an example only replaces someone's own street if they agree, and that can be undone" {
  tab = open_street()
  hang(tab, "Ada", "Jun")
  for (answer, beads) in [("Keep mine", 63), ("Replace it", 17)] {
    pick_example(tab, "Plum Court")
    tab.click(answer)
    expect bead_count(tab) == beads
  }

  tab.click("Undo")
  expect bead_count(tab) == 63
}

test "the question is asked again if another tab has hung more favors than it spoke of" {
  tab = open_list("Ada, Ben, 40")
  tab.click("New street")
  hang(open_street(), "Ben", "Cleo", times: "2")
  tab.click("Replace it")
  expect tab.has_text(css("dialog"), "so 42 favors would go") and bead_count(tab) == 42
  tab.click("Replace it")
  expect bead_count(tab) == 0
}

test "the winter's example has a loop in each month, and a longer one in none of them" {
  tab = open_street()
  pick_example(tab, "Winter Walk")
  expect tab.texts(css(".necklace-list li:last-child .name-tag"))
    == ["Nia", "Omar", "Pia", "Raj", "Tova", "Uri"]
  for (month, members) in [
    ("November 2025", "Nia Omar"), ("December 2025", "Pia Raj Sam"), ("January 2026", "Tova Uri"),
    ("February 2026", "Nia Sam Uri"),
  ] {
    choose(tab, month)
    expect tab.texts(css(".necklace-list .name-tag")).join(" ") == members
  }
}
