import test_tabs { open_blank_tab, wait }
import ./helpers { bead_count, hang, names, open_street }

with test_tabs

test "a favor can be undone and redone, by button or by key" {
  tab = open_street()
  expect tab.is_disabled("Undo")
  hang(tab, "Ada", "Jun", times: "4")
  tab.click("Undo")
  expect bead_count(tab) == 62 and names(tab).ends_with("Ines")
  tab.click("Redo")
  expect bead_count(tab) == 66
  tab.press_in("Undo", "ctrl+z")
  expect bead_count(tab) == 62
  tab.press_in("Redo", "ctrl+shift+z")
  expect bead_count(tab) == 66
}

test "a refused entry is no step to undo, and a new change ends Redo" {
  tab = open_street()
  hang(tab, "Ada", "Jun")
  hang(tab, "Kai", "kai")
  tab.click("Undo")
  expect bead_count(tab) == 62 and tab.is_disabled("Undo")
  tab.click("One more from Ada to Ben")
  expect tab.is_disabled("Redo")
}

test "Undo goes back 200 changes, and what it restores is saved" {
  set_time_limit(5m)
  tab = open_street()
  tab.click("New street")
  hang(tab, "Uma", "Vic")
  for _ in 0..100 {
    tab.click("One more from Uma to Vic")
    tab.click("One fewer from Uma to Vic")
  }

  for _ in 0..200 {
    expect not tab.is_disabled("Undo")
    tab.click("Undo")
  }

  expect tab.is_disabled("Undo") and bead_count(tab) == 1
  tab.click("Redo")
  tab.reload()
  expect bead_count(tab) == 2 and tab.is_disabled("Undo")
}

test "two tabs add to one street, and neither can undo the other's work" {
  (first, second) = (open_street(), open_street())
  first.click("Lift the necklaces")
  wait(3s)
  hang(first, "Ada", "Jun", times: "2")
  hang(second, "Ben", "Ada", times: "5")
  wait(1s)
  expect bead_count(first) == 69 and bead_count(second) == 69
  expect first.is_disabled("Undo")
  second.click("Undo")
  expect bead_count(first) == 64
}

test "a damaged save gives way to the example" {
  tab = open_street()
  tab.store(:local, "street", `{"names":[],"favors":[{"helper":0,"helped":1}]}`)
  tab.reload()
  expect bead_count(tab) == 62
}

const unreadable =
  "The street that’s saved in this browser couldn’t be read, so this is an example."

test "the page says so when it shows the example in place of a save, until the next change" {
  tab = open_street()
  expect not tab.is_visible(unreadable)
  tab.store(:local, "street", `{"names":[[0,"Uma"],[1,"Vic"]],"favors":[{"hel`)
  tab.reload()
  expect tab.is_visible(unreadable)
  hang(tab, "Ada", "Jun")
  expect not tab.is_visible(unreadable)
}

test "whatever a save has lost, the notice shows just if the example stands in for it" {
  set_time_limit(3m)
  sound = `{"names":[[0,"Uma"],[1,"Vic"]],"favors":[{"helper":0,"helped":1}]}`
  at = each(0..sound.size)
  tab = open_blank_tab()
  tab.store(:local, "street", sound[..at] + sound[at + 1..])
  tab.visit("/")
  expect tab.is_visible(unreadable) == (bead_count(tab) == 62)
}

test "a save with two neighbors of one name is set aside, and isn't lost at the next change" {
  twins = `{"names":[[0,"Ada"],[1,"ada"],[2,""]],"favors":[{"helper":1,"helped":2}]}`
  tab = open_street()
  tab.store(:local, "street", twins)
  tab.reload()
  hang(tab, "Ada", "Ben")
  expect bead_count(tab) == 63
  expect tab.stored(:local, "street.unread") == twins
}

test "a sound save is opened with its houses in their order" {
  tab = open_street()
  tab.store(
    :local,
    "street",
    `{"names":[[2,"Jo Ann"],[0,"Joann"]],"favors":[{"helper":2,"helped":0}]}`,
  )
  tab.reload()
  expect names(tab) == "Jo Ann Joann" and bead_count(tab) == 1
}

// What another tab saved while this one was frozen, or in the back/forward cache.
const missed = `{"names":[[0,"Uma"],[1,"Vic"]],"favors":[{"helper":0,"helped":1}]}`

test "neither Undo nor Redo erases a save that this tab never heard of" {
  tab = open_street()
  hang(tab, "Ada", "Jun")
  hang(tab, "Ada", "Kai")
  tab.click("Undo")
  tab.store(:local, "street", missed, is_heard: false)
  tab.click(each("Undo", "Redo"))
  tab.reload()
  expect names(tab) == "Uma Vic"
}

test "a tab that comes back shows and offers just what one that heard every save does" {
  last_step = each("One more from Ada to Ben", "Undo", "New street")
  (frozen, awake) = (open_street(browser: "frozen"), open_street(browser: "awake"))
  for tab in [frozen, awake] {
    tab.click("One fewer from Ada to Ben")
    tab.click(last_step)
    if tab.is_visible("Replace it") { tab.click("Replace it") }
    tab.hide()
    tab.store(:local, "street", missed, is_heard: tab == awake)
    tab.show()
  }

  wait(1s)
  expect names(frozen) == "Uma Vic" and frozen.screen() == awake.screen()
}

test "coming back to a tab keeps its Undo, and changes that couldn't be saved" {
  tab = open_street()
  tab.set_storage_full(each(false, true))
  hang(tab, "Ada", "Jun")
  hang(tab, "Ada", "Kai")
  tab.hide()
  tab.show()
  wait(1s)
  expect names(tab).ends_with("Ines Jun Kai")
  tab.click("Undo")
  expect names(tab).ends_with("Ines Jun")
}
