import test_tabs { css, role, wait }
import ../helpers {
  bead_count, beads_in, caption, lift_everything, names, necklace, necklace_sizes, open_list,
  open_new_street, open_street, refusals, rename_in,
}

with test_tabs

test "a favor to a newcomer gives them a house, and is still there after a reload" {
  tab = open_street()
  helpers.hang(tab, " ines", "Jun", times: "3")
  expect tab.is_visible("Ines helped Jun 3 times.")
  expect tab.is_focused("Who helped?") and tab.value("How many times?") == "1"
  tab.reload()
  expect names(tab).ends_with("Hugo Ines Jun")
  expect beads_in(tab, ".strings").ends_with("ig4 ij3")
}

test "a mistake is explained, changes nothing and keeps what was typed" {
  (giver, receiver, times, message) = each(
    ("", "Jun", "1", "Say who helped."),
    ("Jun", " ", "1", "Say whom they helped."),
    ("Jun", "JUN", "1", "A favor takes two different neighbors."),
    ("Jun", "Ada", "0", "Give a number from 1 to 999."),
    ("Jun", "Ada", "1.5", "Give a number from 1 to 999."),
    ("Jun", "Ada", "938", "The street has room for 999 favors with no date."),
  )
  tab = open_street()
  tab.type("When?", "")
  helpers.hang(tab, giver, receiver, times: times)
  expect refusals(tab) == [message]
  expect tab.value("Who helped?") == giver
  expect bead_count(tab) == 62 and names(tab).ends_with("Ines")
}

test "of several mistakes, the form explains one at a time, from the top" {
  tab = open_new_street()
  tab.type("How many times?", "0")
  tab.type("When?", "1999-12-31")
  tab.click("Hang it up")
  expect refusals(tab) == ["Say who helped."]
  for (field, typed, message) in [
    ("Who helped?", "Jun", "Say whom they helped."),
    ("Helped whom?", "JUN", "Give a number from 1 to 999."),
    ("How many times?", "1", "A date has to be from 2000 to 2099."),
    ("When?", "2026-03-01", "A favor takes two different neighbors."),
  ] {
    tab.type(field, typed)
    tab.click("Hang it up")
    expect refusals(tab) == [message]
  }
}

test "an invisible mark counts toward a name's 20 characters, but extra spaces don't" {
  tab = open_new_street()
  helpers.hang(tab, "Bartholomew Thompson", "Ada")
  helpers.hang(tab, "\u{200b}Bartholomew Thompson", "Ada")
  expect refusals(tab) == ["A name can have up to 20 characters."]
  helpers.hang(tab, "  bartholomew   THOMPSON  ", "Ada")
  expect tab.count(css(".house")) == 2 and beads_in(tab, ".strings") == "ab2"
}

test "pressing the button twice hangs the favor once" {
  tab = open_street()
  helpers.hang(tab, "Ada", "Ben")
  tab.click("Hang it up")
  expect bead_count(tab) == 63
}

test "a neighbor's name can be picked from a few letters" {
  tab = open_street()
  tab.type("Who helped?", "G")
  expect tab.texts(css("[role=listbox] [role=option]")) == ["Greta", "Hugo"]
  tab.click(role(:option, "Hugo"))
  expect tab.value("Who helped?") == "Hugo"
}

test "once all are up, a favor that closes a loop rises too, in its place by length" {
  set_time_limit(2m)
  tab = open_street()
  lift_everything(tab)
  helpers.hang(tab, "Ines", "Dev", times: "2")
  expect tab.count(css(".necklace.lifted")) == 1
  always(() => bead_count(tab) == 64, () => wait(11s))
  expect beads_in(tab, necklace(2)) == "di2 id2"
  expect caption(tab) == "53 of 64 favors came back around, and 11 flowed onward."
}

test "O'Neil has one house, whether a laptop or a phone typed the name" {
  tab = open_list("O'Neil, Ben\nBen, O’Neil")
  expect names(tab) == "O'Neil Ben"
  lift_everything(tab)
  expect tab.count(css(".necklace")) == 1 and beads_in(tab, necklace(1)) == "ab1 ba1"

  helpers.hang(tab, "O’Neil", "O‘Neil")
  expect refusals(tab) == ["A favor takes two different neighbors."]
  helpers.hang(tab, "ONeil", "Ben")
  expect names(tab) == "O'Neil Ben ONeil"

  rename_in(tab, "Ben", "OʼNeil")
  expect tab.is_visible(
    "Another neighbor has that name. To join the two, use “Merge into another neighbor”."
  )
}

test "a neighbor is suggested and found, whichever apostrophe is typed" {
  set_time_limit(2m)
  marks = ["'", "’", "‘", "ʼ"]
  (name, typed) = ("O{marks[each(0..4)]}Neil", "o{marks[each(0..4)]}n")
  tab = open_list("{name}, Ben\nBen, ONeil")
  tab.type("Search by name", typed)
  wait(1s)
  expect tab.texts(css("tbody .name-tag")) == [name, "Ben"]
  tab.type("Who helped?", typed)
  expect tab.texts(css("[role=listbox] [role=option]")) == [name]
}

test "İpek, Işık and Anne-Marie have one house each, whatever the case or the hyphen" {
  set_time_limit(2m)
  hyphen = each("–", "\u{2010}", "\u{2011}")
  tab = open_list(
    "İpek, Ben\nBen, ipek\nIşık, Ben\nBen, IŞIK\nAnne-Marie, Ben\nBen, Anne{hyphen}Marie"
  )
  expect names(tab) == "İpek Ben Işık Anne-Marie" and bead_count(tab) == 6
  expect necklace_sizes(tab) == List.filled(3, Text("2 beads, once around"))
  helpers.hang(tab, "Anne Marie", "Ben")
  expect names(tab) == "İpek Ben Işık Anne-Marie Anne Marie"
}
