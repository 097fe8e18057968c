import test_tabs { BrowserTab, css, role }
import ../helpers {
  bead_count, beads_in, choose, column, diary, hang, merge_in, misspelled, names, necklace_sizes,
  necklaces, open_list, open_menu, open_new_street, open_street, period, pick_to_merge_into,
  propose_merge, refusals, remove_in, rename_in, share, start_merging, the_pair,
}

with test_tabs

const favors_between = "Nobody can help themselves, so first remove the favors between these two."

test "a merge counts every period, closes a necklace, and leaves the period on show" {
  tab = open_list(misspelled)
  choose(tab, "March 2026")
  expect bead_count(tab) == 4 and necklaces(tab).is_empty()
  propose_merge(tab, "Cloe", "Cleo")
  expect tab.is_visible("5 favors would move, counting every period, and Cloe’s house would go.")
  tab.click("Merge")
  expect tab.is_visible("Merged Cloe into Cleo, and 5 favors moved.")
    and not tab.is_visible("Merge")
  expect names(tab) == "Ada Ben Cleo Dev" and period(tab) == "March 2026" and bead_count(tab) == 4
  expect necklaces(tab) == ["Ada → Ben → Cleo → Ada"]
  expect necklace_sizes(tab) == ["3 beads, once around"]
  expect column(tab, 7) == "+1 −1 +3 −3"
}

test "merged rows become one, and are the same in a second tab, after a reload and by a link" {
  set_time_limit(2m)
  (tab, second) = (open_list(misspelled), open_street())
  merge_in(tab, "Cloe", "Cleo")
  friend = open_street(address: share(tab), browser: "friend")

  expect_merged(tab)
  expect_merged(second)
  expect_merged(friend)
  tab.reload()
  expect_merged(tab)
}

fn expect_merged(tab: BrowserTab) {
  expect names(tab) == "Ada Ben Cleo Dev" and period(tab) == "All time" and bead_count(tab) == 9
  expect necklaces(tab) == ["Cleo → Dev → Cleo", "Ada → Ben → Cleo → Ada"]
  expect necklace_sizes(tab) == ["2 beads, once around", "3 beads, once around"]
  choose(tab, "April 2026")
  expect diary(tab) == ["2 April 2026, Cleo, Dev, 4"] and beads_in(tab, ".strings") == "de4"
  choose(tab, "No date")
  expect diary(tab) == ["No date, Dev, Cleo, 1"] and beads_in(tab, ".strings") == "ed1"
}

test "one Undo brings back the houses, beads, dates and necklaces, and Redo merges them again" {
  tab = open_list(misspelled)
  (rows, beads) = (diary(tab), beads_in(tab, ".strings"))
  merge_in(tab, "Cloe", "Cleo")
  tab.click("Undo")
  expect names(tab) == "Ada Ben Cloe Cleo Dev" and necklaces(tab) == ["Cloe → Dev → Cloe"]
  expect rows.size == 6 and diary(tab) == rows and beads_in(tab, ".strings") == beads
  tab.click("Redo")
  expect_merged(tab)
}

test "whoever is kept keeps their house and turn, and the other's name brings a newcomer" {
  tab = open_list("Cloe, Ada\nBen, Dev\nDev, Ben\nAda, Cleo")
  merge_in(tab, "Cleo", "Cloe")
  expect tab.is_visible("Merged Cleo into Cloe, and 1 favor moved.")
  expect names(tab) == "Cloe Ada Ben Dev"
  expect necklaces(tab) == ["Cloe → Ada → Cloe", "Ben → Dev → Ben"]

  tab.click("Undo")
  merge_in(tab, "Cloe", "Cleo")
  expect names(tab) == "Ada Ben Dev Cleo"
  expect necklaces(tab) == ["Ada → Cleo → Ada", "Ben → Dev → Ben"]

  hang(tab, "Cloe", "Dev")
  hang(tab, "Dev", "Cloe")
  expect names(tab) == "Ada Ben Dev Cleo Cloe"
  expect necklaces(tab) == ["Cloe → Dev → Cloe", "Ada → Cleo → Ada", "Ben → Dev → Ben"]
}

test "a full month is no obstacle to a merge" {
  set_time_limit(2m)
  tab = open_list(
    "Ada, Cloe, 500, 2026-01-10\nAda, Cleo, 499, 2026-01-10\nCloe, Ben, 600, 2026-02-10"
  )
  merge_in(tab, "Cloe", "Cleo")
  expect tab.is_visible("Merged Cloe into Cleo, and 1,100 favors moved.")
  expect period(tab) == "February 2026" and beads_in(tab, ".strings") == "cd600"
  expect diary(tab) == ["10 February 2026, Cleo, Ben, 600"]
  choose(tab, "January 2026")
  expect beads_in(tab, ".strings") == "ac999" and diary(tab) == ["10 January 2026, Ada, Cleo, 999"]
}

test "a merge offers everyone else, needs a pick, and changes nothing if it's canceled" {
  tab = open_list(misspelled)
  before = tab.stored(:local, "street")
  start_merging(tab, "Cloe")
  tab.click("Merge")
  expect refusals(tab) == ["Say whom to merge them into."]
  tab.click("Into whom?")
  expect tab.texts(css("[role=option]")) == ["Ada", "Ben", "Cleo", "Dev"]
  tab.click(role(:option, "Cleo"))
  expect refusals(tab).is_empty()
  tab.click("Cancel")
  expect not tab.is_visible("Merge") and tab.stored(:local, "street") == before
  tab.click("Undo")
  expect bead_count(tab) == 0
}

test "a neighbor who lives alone has nobody to be merged into" {
  tab = open_list("Ada, Ben")
  open_menu(tab, "Ben")
  expect tab.is_visible("Merge into another neighbor")
  tab.click("Remove, with their favors")
  tab.click("Change Ada")
  expect tab.is_visible("Rename") and not tab.is_visible("Merge into another neighbor")
}

test "two who have favors between them, in any period, are merged only once those are gone" {
  tab = open_list("{misspelled}\nCloe, Cleo, 2, 2026-05-01\nCleo, Cloe")
  before = tab.stored(:local, "street")
  choose(tab, "March 2026")
  merge_in(tab, "Cloe", "Cleo")
  expect refusals(tab) == ["{favors_between} 2 favors are in May 2026, 1 under “No date”."]
  expect tab.stored(:local, "street") == before

  tab.click("Cancel")
  choose(tab, "All time")
  tab.click("Who helped whom")
  tab.click("Remove all from Cloe to Cleo")
  tab.click("Remove all from Cleo to Cloe")
  merge_in(tab, "Cloe", "Cleo")
  expect_merged(tab)
}

fn changed(name: Str) -> List<Text> {
  ["{name} has meanwhile been removed, renamed or replaced, so nothing was merged."]
}

test "a newcomer who takes the picked neighbor's turn gets nothing, unless they're picked anew" {
  newcomer = each("Elif", "Cleo")
  (tab, other) = (open_list(misspelled), open_street())
  propose_merge(tab, "Cloe", "Cleo")
  remove_in(other, "Cleo")
  hang(other, newcomer, "Ada")
  expect refusals(tab) == changed("Cleo")
  tab.click("Merge")
  expect names(other) == "Ada Ben Cloe Dev {newcomer}"
  expect column(other, 2) == "2 1 3 1 1" and column(other, 3) == "1 2 2 3 0"

  pick_to_merge_into(tab, newcomer)
  tab.click("Merge")
  expect names(other) == "Ada Ben Dev {newcomer}"
  expect column(other, 2) == "2 1 1 4" and column(other, 3) == "1 2 3 2"
}

test "a merge is off once another tab removes, renames or merges its neighbor, even if that's undone" {
  set_time_limit(2m)
  (tab, other) = (open_list(misspelled), open_street())
  propose_merge(tab, "Cloe", "Cleo")
  match each("remove", "rename", "merge") {
    "remove" => remove_in(other, "Cloe")
    "merge" => merge_in(other, "Cloe", "Ada")
    else => rename_in(other, "Cloe", "CLOE")
  }

  other.click("Undo")
  expect refusals(tab) == changed("Cloe") and tab.is_disabled("Merge")
  expect not tab.is_visible("Into whom?") and names(tab) == "Ada Ben Cloe Cleo Dev"
}

test "a merge is off once another tab replaces the street, even with one of the same names" {
  sender = open_new_street(browser: "sender")
  hang(sender, "Cloe", "Ada", times: "7")
  hang(sender, "Ada", "Cleo")
  tab = open_list("Cloe, Ada\nAda, Cleo")
  propose_merge(tab, "Cloe", "Cleo")
  open_street(address: share(sender)).click("Replace it")
  expect bead_count(tab) == 8 and refusals(tab) == changed("Cloe") and tab.is_disabled("Merge")
}

test "a merge is still made if another tab renames somebody else" {
  (tab, other) = (open_list(the_pair), open_street())
  propose_merge(tab, "Ben", "Cleo")
  rename_in(other, "Ada", "Adele")
  tab.click("Merge")
  expect diary(tab) == ["1 March 2026, Adele, Cleo, 5"]
}

test "a neighbor whom another tab only respells has to be picked anew" {
  (tab, other) = (open_list(the_pair), open_street())
  propose_merge(tab, "Cleo", "Ben")
  rename_in(other, "Ben", "BEN")
  expect refusals(tab) == changed("Ben")
  pick_to_merge_into(tab, "BEN")
  tab.click("Merge")
  expect diary(tab) == ["1 March 2026, Ada, BEN, 5"]
}

test "a merge minds the latest pick, and not an earlier one" {
  (tab, other) = (open_list(misspelled), open_street())
  propose_merge(tab, "Cloe", "Ada")
  pick_to_merge_into(tab, "Cleo")
  rename_in(other, "Ada", "Adele")
  expect refusals(tab).is_empty()
  rename_in(other, "Cleo", "Clea")
  expect refusals(tab) == changed("Cleo")
}

test "a merge stays open through another tab's entries, and takes them in" {
  (tab, other) = (open_list(misspelled), open_street())
  propose_merge(tab, "Cloe", "Cleo")
  hang(other, "Elif", "Cloe", times: "2")
  expect tab.is_visible("7 favors would move, counting every period, and Cloe’s house would go.")
  tab.click("Merge")
  expect tab.is_visible("Merged Cloe into Cleo, and 7 favors moved.")
  expect names(other) == "Ada Ben Cleo Dev Elif" and bead_count(other) == 11
  tab.click("Undo")
  expect names(other) == "Ada Ben Cloe Cleo Dev Elif" and bead_count(other) == 11
}

test "whatever another tab saves, heard or not, a merge never falls on other neighbors" {
  set_time_limit(3m)
  (houses, lost) = each(
    (`[0,"Cloe"],[1,"Ada"]`, "Cleo"),
    (`[0,"Cloe"],[1,"Ada"],[2,"Elif"]`, "Cleo"),
    (`[0,"Cloe"],[1,"Ada"],[2,"CLEO"]`, "Cleo"),
    (`[0,"Elif"],[1,"Ada"],[2,"Cleo"]`, "Cloe"),
    (`[0,"Cleo"],[1,"Ada"],[2,"Cloe"]`, "Cloe"),
  )
  (save, is_heard) =
    (`{"favors":[{"helper":0,"helped":1}],"names":[` + houses + "]}", each(true, false))
  tab = open_list("Cloe, Ada\nAda, Cleo")
  propose_merge(tab, "Cloe", "Cleo")
  tab.store(:local, "street", save, is_heard: is_heard)
  if not is_heard { tab.click("Merge") }
  expect refusals(tab) == changed(lost)
  if not tab.is_disabled("Merge") { tab.click("Merge") }
  expect tab.stored(:local, "street") == save
}

test "a favor between the two that this tab hasn't heard of stops the merge too" {
  save = `{"favors":[{"helper":2,"helped":0}],"names":[[0,"Cloe"],[1,"Ada"],[2,"Cleo"]]}`
  tab = open_list("Cloe, Ada\nAda, Cleo")
  propose_merge(tab, "Cloe", "Cleo")
  tab.store(:local, "street", save, is_heard: false)
  tab.click("Merge")
  expect refusals(tab) == ["{favors_between} 1 favor is under “No date”."]
  expect tab.stored(:local, "street") == save
}

test "the fullest street can be merged, with its last house in reach on a phone" {
  set_time_limit(3m)
  lines = List.filled_by(
    1000,
    i => "No. {i % 24}, No. {(i + 2 + i / 24 % 21) % 24}, 5, 2026-0{1 + i / 199}-01",
  )
  tab = open_list(lines.join("\n"))
  tab.resize(360, 740)
  merge_in(tab, "No. 0", "No. 23")
  expect tab.is_visible("Merged No. 0 into No. 23, and 420 favors moved.")
  expect tab.count(css(".house")) == 23 and period(tab) == "June 2026" and bead_count(tab) == 25
}

test "no favors are said to move while two who helped each other are picked" {
  tab = open_list("Ada, Ben, 4\nBen, Cleo, 2\nDev, Ada")
  propose_merge(tab, "Ben", "Ada")
  expect not tab.has_text(css("dialog"), "would move")
  tab.click("Merge")
  expect refusals(tab).size == 1 and not tab.has_text(css("dialog"), "would move")
  pick_to_merge_into(tab, "Dev")
  expect tab.is_visible("6 favors would move, counting every period, and Ben’s house would go.")
}

test "whoever is picked, the dialog promises just the favors that the merge then moves" {
  set_time_limit(2m)
  stray = each("Ben", "Cloe")
  kept = each(["Ada", "Ben", "Cloe", "Cleo", "Dev"].filter(name => name != stray))
  tab = open_list(misspelled)
  choose(tab, "April 2026")
  propose_merge(tab, stray, kept)
  promised = tab.texts(css("dialog p"))
    .filter(line => line.contains(" would move"))
    .map(line => Text(line.cut_text(" would move").0))
  tab.click("Merge")
  if refusals(tab).is_empty() {
    expect promised.size == 1
      and tab.is_visible("Merged {stray} into {kept}, and {promised[0]} moved.")
  } else {
    expect promised.is_empty()
  }
}
