import test_tabs { css, open_blank_tab }
import ./helpers {
  bead_count, beads_in, choose, diary, hang, lift_everything, names, necklace, necklaces, open_list,
  open_new_street, open_street, period, pick_example, remove_in, share, the_list,
}

with test_tabs

// The example, with three more favors to Jun.
fn shared_address() -> Text {
  tab = open_street(browser: "sender")
  hang(tab, "Ada", "Jun", times: "3")
  share(tab)
}

test "a friend who follows a link gets the street, and keeps their changes to it" {
  friend = open_street(address: shared_address())
  expect names(friend).ends_with("Jun") and bead_count(friend) == 65
  expect friend.address() == "/"
  hang(friend, "Jun", "Ada")
  friend.reload()
  expect bead_count(friend) == 66
}

test "a link asks before it replaces someone's own street" {
  (answer, last_name) = each(("Keep mine", "Kai"), ("Replace it", "Jun"))
  hang(open_street(), "Ada", "Kai")
  friend = open_street(address: shared_address())
  friend.click(answer)
  expect names(friend).ends_with("Ines {last_name}")
}

test "wherever the page asks to replace a street, it says what would go and how to keep it" {
  var tab = open_list("Ada, Ben, 40")
  match each("link", "example", "new") {
    "link" => tab = open_street(address: shared_address())
    "example" => pick_example(tab, "Plum Court")
    else => tab.click("New street")
  }

  expect tab.texts(css("dialog p")) == [
    "It replaces the street that’s saved in this browser, so 40 favors would go. "
      + "Undo brings them back only until a reload. Share keeps a copy, if you use it first.",
  ]
  tab.click("Keep mine")
  expect bead_count(tab) == 40
}

test "a link that was cut short says so, and changes nothing" {
  friend = open_street(address: shared_address().first_bytes(100))
  expect friend.is_visible("That link is damaged, or was cut short.")
  expect bead_count(friend) == 62
}

test "a link that only puts the houses in another order can be undone too" {
  tab = open_new_street()
  hang(tab, "Uma", "Vic")
  address = share(tab)

  remove_in(tab, "Uma")
  hang(tab, "Uma", "Vic")

  again = open_street(address: address)
  again.click("Replace it")
  expect names(again) == "Uma Vic" and not again.is_disabled("Undo")
  again.click("Undo")
  expect names(again) == "Vic Uma"
}

// The page wrote these when it still took O'Neil and O’Neil for two neighbors.
const older_save = `{"names":[[0,"O'Neil"],[1,"Ben"],[2,"O’Neil"]],`
  + `"favors":[{"helper":0,"helped":1},{"helper":1,"helped":2}]}`

const older_link =
  "/#street=eyJuYW1lcyI6W1swLCJPJ05laWwiXSxbMSwiQmVuIl0sWzIsIk_igJlOZWlsIl1dLCJzdHJ"
    + "pbmdzIjpbWzAsMSwxXSxbMSwyLDFdXX0"

test "an older save or link keeps both of O'Neil's houses, and new favors go to the first" {
  is_link = each(false, true)
  if not is_link { open_street().store(:local, "street", older_save) }
  tab = open_street(address: if is_link { older_link } else { "/" })
  expect names(tab) == "O'Neil Ben O’Neil"
  expect beads_in(tab, ".strings") == "ab1 bc1" and tab.count(css(".necklace")) == 0

  hang(tab, "Ben", "O’Neil")
  lift_everything(tab)
  expect tab.texts(css(".necklace-list bdi")) == ["O'Neil", "Ben", "O'Neil"]
  expect beads_in(tab, necklace(1)) == "ab1 ba1" and beads_in(tab, ".strings") == "bc1"
}

test "a link keeps every date in another time zone, and leaves out the period" {
  set_time_limit(2m)
  sender = open_list(the_list)
  sent = diary(sender)
  choose(sender, "April 2026")
  address = share(sender)

  friend = open_blank_tab(browser: "friend")
  friend.set_time_zone(each("Pacific/Pago_Pago", "Pacific/Kiritimati"))
  friend.visit(address)
  expect period(friend) == "All time" and diary(friend) == sent and sent.size == 7
  friend.reload()
  expect diary(friend) == sent
  choose(friend, "March 2026")
  expect bead_count(friend) == 4
}

// The page wrote these before favors had dates.
const undated_save = `{"names":[[0,"Ada"],[1,"Ben"],[2,"Cleo"]],"favors":[{"helper":0,"helped":1},`
  + `{"helper":0,"helped":1},{"helper":0,"helped":1},{"helper":1,"helped":2},`
  + `{"helper":2,"helped":0}]}`

const undated_link = "/#street=eyJuYW1lcyI6W1swLCJBZGEiXSxbMSwiQmVuIl0sWzIsIkNsZW8iXV0sInN0cmluZ3Mi"
  + "OltbMCwxLDNdLFsxLDIsMV0sWzIsMCwxXV19"

test "a save or a link from before there were dates opens on All time, with undated favors" {
  is_link = each(false, true)
  if not is_link { open_street().store(:local, "street", undated_save) }
  tab = open_street(address: if is_link { undated_link } else { "/" })
  expect period(tab) == "All time" and beads_in(tab, ".strings") == "ab3 bc1 ca1"
  expect tab.texts(css(".necklace-list bdi")) == ["Ada", "Ben", "Cleo", "Ada"]
  expect diary(tab) == ["No date, Ada, Ben, 3", "No date, Ben, Cleo, 1", "No date, Cleo, Ada, 1"]
}

// The page wrote these when it still took İpek and ipek, and each Anne-Marie, for two neighbors.
const split_save = `{"names":[[0,"İpek"],[1,"Ben"],[2,"ipek"],[3,"Anne-Marie"],[4,"Anne–Marie"]],`
  + `"favors":[{"helper":0,"helped":1},{"helper":1,"helped":2},{"helper":3,"helped":1},`
  + `{"helper":1,"helped":4}]}`

const split_link = "/#street=eyJuYW1lcyI6W1swLCLEsHBlayJdLFsxLCJCZW4iXSxbMiwiaXBlayJdLFszLCJBbm5lLU1hcmllIl0sWzQsIkFu"
  + "bmXigJNNYXJpZSJdXSwic3RyaW5ncyI6W1swLDEsMV0sWzEsMiwxXSxbMSw0LDFdLFszLDEsMV1dfQ"

test "an older save or link keeps both of İpek's houses, and new favors go to the first" {
  is_link = each(false, true)
  if not is_link { open_street().store(:local, "street", split_save) }
  tab = open_street(address: if is_link { split_link } else { "/" })
  expect names(tab) == "İpek Ben ipek Anne-Marie Anne–Marie"
  expect beads_in(tab, ".strings") == "ab1 bc1 be1 db1" and tab.count(css(".necklace")) == 0

  hang(tab, "Ben", "ipek")
  expect necklaces(tab) == ["İpek → Ben → İpek"]
}
