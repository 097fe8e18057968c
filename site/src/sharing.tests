import test_tabs
import ./helpers { bead_count, hang, names, open_street }

with test_tabs

// The example, with three more favors to Jun.
fn shared_address() -> Text {
  tab = open_street(browser: "sender")
  hang(tab, "Ada", "Jun", times: "3")
  tab.click("Share")
  copied = tab.copied() else panic("nothing was copied")
  "/#{copied.cut('#').1 else panic("the link has no street")}"
}

test "a friend who follows a link gets the street, and keeps their changes to it" {
  friend = open_street(address: shared_address())
  expect names(friend).ends_with("Jun") and bead_count(friend) == 65
  expect friend.address() == "/"
  hang(friend, "Jun", "Ada")
  friend.reload()
  expect bead_count(friend) == 66
}

test "a link asks before it replaces someone's own street" {
  (answer, last_name) = each(("Keep mine", "Kai"), ("Replace it", "Jun"))
  hang(open_street(), "Ada", "Kai")
  friend = open_street(address: shared_address())
  friend.click(answer)
  expect names(friend).ends_with("Ines {last_name}")
}

test "a link that was cut short says so, and changes nothing" {
  friend = open_street(address: shared_address().first_bytes(100))
  expect friend.is_visible("That link is damaged, or was cut short.")
  expect bead_count(friend) == 62
}

test "a link that only puts the houses in another order can be undone too" {
  tab = open_street()
  tab.click("New street")
  hang(tab, "Uma", "Vic")
  tab.click("Share")
  copied = tab.copied() else panic("nothing was copied")

  tab.click("Given and received")
  tab.click("Change Uma")
  tab.click("Remove, with their favors")
  hang(tab, "Uma", "Vic")

  again = open_street(address: "/#{copied.cut('#').1 else panic("the link has no street")}")
  again.click("Replace it")
  expect names(again) == "Uma Vic" and not again.is_disabled("Undo")
  again.click("Undo")
  expect names(again) == "Vic Uma"
}
