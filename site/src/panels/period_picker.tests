import test_tabs { BrowserTab, css, wait }
import ../helpers {
  bead_count, beads_in, caption, choose, choose_months, hang, lift_everything, names, necklace,
  open_link_to, open_list, open_street, period, pick_example, refusals, remove_in, the_list,
  two_full_months,
}

with test_tabs

test "a period has just its own beads and necklaces, and every house" {
  set_time_limit(2m)
  (title, count, lifted, hanging) = each(
    ("All time", 12, "ab3 ba3", "bc1 ca1 cd3 da1"),
    ("March 2026", 4, "ab1 bc1 ca1", "ab1"),
    ("April 2026", 4, "ab1 ba1", "ba2"),
    ("December 2025 to March 2026", 5, "ab1 bc1 ca1", "ab1 da1"),
    ("2026", 8, "ab3 ba3", "bc1 ca1"),
    ("No date", 3, "", "cd3"),
  )
  tab = open_list(the_list)
  if title.contains(" to ") { choose_months(tab, "2025-12", "2026-03") } else { choose(tab, title) }
  expect period(tab) == title and caption(tab).starts_with("{count} favors")
  expect tab.count(css(".necklace-list li")) == Int(lifted != "")

  if lifted != "" { lift_everything(tab) }
  expect beads_in(tab, necklace(1)) == lifted and beads_in(tab, ".strings") == hanging
  expect bead_count(tab) == count and names(tab) == "Ada Ben Cleo Dev"
}

test "each month and year that has favors is a single pick" {
  tab = open_list(the_list)
  tab.click("Period")
  expect tab.texts(css("[role=option]"))
    == ["All time", "2026", "April 2026", "March 2026", "2025", "December 2025", "No date"]
}

test "several months need a first and a last, in that order, but needn't have favors" {
  set_time_limit(2m)
  tab = open_list(the_list)
  choose_months(tab, "2026-03", "")
  expect tab.is_visible("Give a first month and a last.")
  tab.click("Cancel")
  choose_months(tab, "2026-03", "2025-12")
  expect tab.is_visible("The last month can’t come before the first.") and period(tab) == "All time"
  tab.click("Cancel")
  choose_months(tab, "2026-01", "2026-02")
  expect caption(tab) == "No favors hang from January 2026 to February 2026."
}

test "choosing a period isn't saved or undone" {
  tab = open_list(the_list)
  tab.reload()
  saved = tab.stored(:local, "street")
  choose(tab, "March 2026")
  expect tab.is_disabled("Undo") and tab.stored(:local, "street") == saved
  tab.reload()
  expect period(tab) == "All time"
}

fn count_in(tab: BrowserTab, title: Str) -> Int {
  choose(tab, title)
  bead_count(tab)
}

test "corrections touch only the period, but a neighbor who's removed takes favors from all" {
  tab = open_list(the_list)
  tab.click("One fewer from Ada to Ben")
  expect count_in(tab, "April 2026") == 3 and count_in(tab, "March 2026") == 4
  tab.click("Undo")
  expect period(tab) == "March 2026" and count_in(tab, "April 2026") == 4

  choose(tab, "March 2026")
  tab.click("One more from Ada to Ben")
  expect beads_in(tab, ".strings") == "ab3 bc1 ca1"
  tab.click("Remove all from Ada to Ben")
  expect tab.is_visible("Removed 3 favors from Ada to Ben.")
  expect count_in(tab, "April 2026") == 4 and count_in(tab, "March 2026") == 2

  remove_in(tab, "Dev")
  expect tab.is_visible("Removed Dev, and 4 favors.") and count_in(tab, "All time") == 6
}

test "a period stays on show when a change empties it" {
  tab = open_list(the_list)
  choose(tab, "December 2025")
  tab.click("Remove all from Dev to Ada")
  expect period(tab) == "December 2025" and caption(tab) == "No favors hang in December 2025."
  expect bead_count(tab) == 0 and names(tab) == "Ada Ben Cleo Dev"
}

test "each tab has its own period, and shows the other's favors if they're in it" {
  first = open_list(the_list)
  choose(first, "March 2026")
  first.type("When?", "2026-04-02")
  hang(first, "Dev", "Elif")
  expect period(first) == "March 2026" and bead_count(first) == 4 and names(first).ends_with("Elif")
  expect first.value("When?") == "2026-04-02"

  second = open_street()
  expect period(second) == "All time" and bead_count(second) == 13
  second.type("When?", "2026-03-09")
  hang(second, "Elif", "Dev")
  second.type("When?", "2026-03-20")
  hang(second, "Dev", "Elif")
  expect period(first) == "March 2026" and bead_count(first) == 6
  expect first.texts(css(".necklace-list bdi"))
    == ["Dev", "Elif", "Dev", "Ada", "Ben", "Cleo", "Ada"]
}

test "every tab goes to All time when the street is replaced, and the question counts it all" {
  (tab, other) = (open_list(the_list), open_street())
  choose(tab, "March 2026")
  choose(other, "No date")
  pick_example(tab, "Plum Court")
  expect tab.has_text(css("dialog"), "so 12 favors would go")
  tab.click("Replace it")
  wait(1s)
  for either in [tab, other] {
    expect period(either) == "All time" and bead_count(either) == 17
  }
}

test "undoing a replacement leaves each tab on its own period" {
  first = open_list("Ada, Ben, 2, 2026-03-01\nBen, Ada, 2026-04-01")
  second = open_link_to("Uma, Vic, 2026-03-05\nVic, Uma, 2, 2026-05-05")
  choose(first, "March 2026")
  choose(second, "May 2026")
  second.click("Undo")
  expect second.is_visible("A change was undone.")
  expect caption(second) == "No favors hang in May 2026."
  expect period(first) == "March 2026" and names(first) == "Ada Ben" and bead_count(first) == 2
}

test "a tab that slept through a replacement goes to All time when it comes back" {
  (tab, other) = (open_list(the_list), open_street(browser: "other"))
  choose(tab, "March 2026")
  for example in ["Harbor Row", "Plum Court"] { pick_example(other, example) }

  tab.hide()
  for key in ["street", "replacements"] {
    tab.store(:local, key, other.stored(:local, key), is_heard: false)
  }

  tab.show()
  wait(1s)
  expect period(tab) == "All time" and bead_count(tab) == 17
}

test "the spotlight goes by the period, and goes off when that changes" {
  tab = open_list(the_list)
  tab.click(css(".necklace-list button"))
  choose(tab, "March 2026")
  expect caption(tab).starts_with("4 favors hang")
  tab.click(css(".house[data-neighbor='0']"))
  expect caption(tab) == "Ada gave 2 favors and received 1."
  expect tab.count(css(".house:not(.asleep)")) == 3
}

test "every frame has just the period's beads, though it changes while necklaces rise" {
  tab = open_list(the_list)
  always(
    () => bead_count(tab) == if period(tab) == "All time" { 12 } else { 4 },
    () => {
      tab.click("Lift the necklaces")
      for title in ["March 2026", "April 2026", "All time"] {
        wait(1s)
        choose(tab, title)
      }

      wait(3s)
    },
  )
  expect beads_in(tab, necklace(1)) == "ab3 ba3"
}

test "a street that's too large for All time opens on its latest month, and says what won't fit" {
  set_time_limit(2m)
  tab = open_list(two_full_months)
  expect period(tab) == "February 2026" and bead_count(tab) == 600
  tab.reload()
  for (title, count) in [("All time", "1,604"), ("2026", "1,599")] {
    choose(tab, title)
    expect tab.is_visible("{title} has {count} favors, and the picture has room for 999.")
  }

  choose_months(tab, "2026-01", "2026-02")
  expect refusals(tab)
    == ["January 2026 to February 2026 has 1,599 favors, and the picture has room for 999."]
  tab.click("Cancel")
  expect period(tab) == "February 2026" and bead_count(tab) == 600

  tab.type("When?", "2026-01-31")
  hang(tab, "Ben", "Ada")
  expect refusals(tab) == ["A month has room for 999 favors."]
  tab.type("When?", "2026-03-01")
  hang(tab, "Ben", "Ada")
  expect period(tab) == "February 2026"
  tab.click("Undo")
  tab.click("New street")
  expect tab.has_text(css("dialog"), "so 1,604 favors would go")
}

test "a period that outgrows 999, in either tab, gives way to the latest month for good" {
  set_time_limit(2m)
  tab = open_list("Ada, Ben, 997, 2025-12-10\nBen, Ada, 2, 2026-02-10")
  changer = if each(false, true) { tab } else { open_street() }
  expect period(tab) == "All time"
  always(() => bead_count(tab) <= 999, () => changer.click("One more from Ada to Ben"))
  expect period(tab) == "February 2026" and bead_count(tab) == 2
  expect tab.is_visible(
    "All time has 1,000 favors, and the picture has room for 999. This is February 2026."
  )
  changer.click("Undo")
  expect period(tab) == "February 2026"
}

test "a street takes 5,000 favors, and refuses one more" {
  set_time_limit(2m)
  tab = open_list(
    List.filled_by(5, i => "Ada, Ben, 999, 2026-0{i + 1}-10\n").join("") + "Ada, Ben, 5"
  )
  expect period(tab) == "May 2026" and bead_count(tab) == 999
  hang(tab, "Ben", "Ada")
  expect refusals(tab) == ["The street has room for 5,000 favors."]
  expect count_in(tab, "No date") == 5
}
