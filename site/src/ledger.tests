import test_tabs { BrowserTab, css, open_blank_tab, wait }
import ./helpers {
  bead_count, choose, hang, names, open_link_to, open_list, open_menu, open_new_street, open_saved,
  open_street, paste_list, pick_example, pick_to_merge_into, propose_merge, remove_in, rename_in,
  replace_with_new_street, start_redating, start_renaming, the_pair,
}

with test_tabs

test "a favor can be undone and redone, by button or by key" {
  tab = open_street()
  expect tab.is_disabled("Undo")
  hang(tab, "Ada", "Jun", times: "4")
  tab.click("Undo")
  expect bead_count(tab) == 62 and names(tab).ends_with("Ines")
  tab.click("Redo")
  expect bead_count(tab) == 66
  tab.press_in("Undo", "ctrl+z")
  expect bead_count(tab) == 62
  tab.press_in("Redo", "ctrl+shift+z")
  expect bead_count(tab) == 66
}

test "a refused entry is no step to undo, and a new change ends Redo" {
  tab = open_street()
  hang(tab, "Ada", "Jun")
  hang(tab, "Kai", "kai")
  tab.click("Undo")
  expect bead_count(tab) == 62 and tab.is_disabled("Undo")
  tab.click("One more from Ada to Ben")
  expect tab.is_disabled("Redo")
}

test "a name or a date that's saved as it was is no step to undo" {
  tab = open_list(the_pair)
  tab.reload()
  rename_in(tab, "Ben", "Ben")
  start_redating(tab, "from Ada to Ben, 1 March 2026")
  tab.click("Save")
  expect not tab.is_visible("Save") and tab.is_disabled("Undo")
  rename_in(tab, "Ben", "BEN")
  expect not tab.is_disabled("Undo")
}

test "Undo goes back 200 changes, and what it restores is saved" {
  set_time_limit(5m)
  tab = open_new_street()
  hang(tab, "Uma", "Vic")
  for _ in 0..100 {
    tab.click("One more from Uma to Vic")
    tab.click("One fewer from Uma to Vic")
  }

  for _ in 0..200 {
    expect not tab.is_disabled("Undo")
    tab.click("Undo")
  }

  expect tab.is_disabled("Undo") and bead_count(tab) == 1
  tab.click("Redo")
  tab.reload()
  expect bead_count(tab) == 2 and tab.is_disabled("Undo")
}

test "two tabs add to one street, and neither can undo the other's work" {
  (first, second) = (open_street(), open_street())
  first.click("Lift the necklaces")
  wait(3s)
  hang(first, "Ada", "Jun", times: "2")
  hang(second, "Ben", "Ada", times: "5")
  wait(1s)
  expect bead_count(first) == 69 and bead_count(second) == 69
  expect first.is_disabled("Undo")
  second.click("Undo")
  expect bead_count(first) == 64
}

test "a damaged save gives way to the example" {
  tab = open_street()
  tab.store(:local, "street", `{"names":[],"favors":[{"helper":0,"helped":1}]}`)
  tab.reload()
  expect bead_count(tab) == 62
}

const unreadable =
  "The street that’s saved in this browser couldn’t be read, so this is an example."

test "the page says so when it shows the example in place of a save, until the next change" {
  tab = open_street()
  expect not tab.is_visible(unreadable)
  tab.store(:local, "street", `{"names":[[0,"Uma"],[1,"Vic"]],"favors":[{"hel`)
  tab.reload()
  expect tab.is_visible(unreadable)
  hang(tab, "Ada", "Jun")
  expect not tab.is_visible(unreadable)
}

test "whatever a save has lost, the notice shows just if the example stands in for it" {
  set_time_limit(3m)
  sound = `{"names":[[0,"Uma"],[1,"Vic"]],"favors":[{"helper":0,"helped":1}]}`
  at = each(0..sound.size)
  tab = open_street(stored: [("street", sound[..at] + sound[at + 1..])])
  expect tab.is_visible(unreadable) == (bead_count(tab) == 62)
}

test "a save with two neighbors of one name is set aside, and isn't lost at the next change" {
  twins = `{"names":[[0,"Ada"],[1,"ada"],[2,""]],"favors":[{"helper":1,"helped":2}]}`
  tab = open_street()
  tab.store(:local, "street", twins)
  tab.reload()
  hang(tab, "Ada", "Ben")
  expect bead_count(tab) == 63
  expect tab.stored(:local, "street.unread") == twins
}

test "a sound save is opened with its houses in their order" {
  tab = open_street()
  tab.store(
    :local,
    "street",
    `{"names":[[2,"Jo Ann"],[0,"Joann"]],"favors":[{"helper":2,"helped":0}]}`,
  )
  tab.reload()
  expect names(tab) == "Jo Ann Joann" and bead_count(tab) == 1
}

// What another tab saved while this one was frozen, or in the back/forward cache.
const missed = `{"names":[[0,"Uma"],[1,"Vic"]],"favors":[{"helper":0,"helped":1}]}`

test "neither Undo nor Redo erases a save that this tab never heard of" {
  tab = open_street()
  hang(tab, "Ada", "Jun")
  hang(tab, "Ada", "Kai")
  tab.click("Undo")
  tab.store(:local, "street", missed, is_heard: false)
  tab.click(each("Undo", "Redo"))
  tab.reload()
  expect names(tab) == "Uma Vic"
}

test "a tab that comes back shows and offers just what one that heard every save does" {
  last_step = each("One more from Ada to Ben", "Undo", "New street")
  (frozen, awake) = (open_street(browser: "frozen"), open_street(browser: "awake"))
  for tab in [frozen, awake] {
    tab.click("One fewer from Ada to Ben")
    tab.click(last_step)
    if tab.is_visible("Replace it") { tab.click("Replace it") }
    tab.hide()
    tab.store(:local, "street", missed, is_heard: tab == awake)
    tab.show()
  }

  wait(1s)
  expect names(frozen) == "Uma Vic" and frozen.screen() == awake.screen()
}

test "coming back to a tab keeps its Undo, and changes that couldn't be saved" {
  tab = open_street()
  tab.set_storage_full(each(false, true))
  hang(tab, "Ada", "Jun")
  hang(tab, "Ada", "Kai")
  tab.hide()
  tab.show()
  wait(1s)
  expect names(tab).ends_with("Ines Jun Kai")
  tab.click("Undo")
  expect names(tab).ends_with("Ines Jun")
}

// Every way to correct something about Ben.
type Correction =
  | new_date
  | no_date
  | renaming
  | merge_away
  | merge_into
  | menu_rename
  | menu_merge
  | menu_remove

const ours = "Ada, Ben, 2, 2026-03-01\nAda, Cleo"
const namesakes = "Ada, Ben, 7, 2026-03-01\nAda, Cleo, 3"

fn Correction.begin(self, tab: BrowserTab) {
  match self {
    :new_date | :no_date => start_redating(tab, "from Ada to Ben, 1 March 2026")
    :renaming => start_renaming(tab, "Ben")
    :merge_away | :merge_into => {
      (stray, kept) = if self == :merge_away { ("Ben", "Cleo") } else { ("Cleo", "Ben") }
      propose_merge(tab, stray, kept)
    }
    :menu_rename | :menu_merge | :menu_remove => open_menu(tab, "Ben")
  }
}

fn click_if_offered(tab: BrowserTab, button: Str) {
  if tab.is_visible(button) and tab.is_enabled(button) { tab.click(button) }
}

// Goes as far as the page allows.
fn Correction.confirm(self, tab: BrowserTab) {
  match self {
    :no_date => click_if_offered(tab, "Clear the date")
    :menu_rename => click_if_offered(tab, "Rename")
    :menu_remove => click_if_offered(tab, "Remove, with their favors")
    :menu_merge => {
      click_if_offered(tab, "Merge into another neighbor")
      if tab.is_visible("Into whom?") { pick_to_merge_into(tab, "Cleo") }
    }
    else => {}
  }

  if tab.is_visible("New date") { tab.type("New date", "2026-05-05") }
  if tab.is_visible("New name") { tab.type("New name", "Benny") }
  click_if_offered(tab, "Save")
  click_if_offered(tab, "Merge")
}

// What another tab does meanwhile, and whether Ben is still the same neighbor afterward.
table Upset          | keeps_ben: Bool {
  entry              | true
  undone_entry       | true
  new_street         | false
  link               | false
  undone_replacement | false
  redone_replacement | false
  stranger           | false
  namesake           | false
}

// Saves our street, and returns a tab that's ready to do this to it.
fn Upset.prepare(self) -> BrowserTab {
  match self {
    :undone_replacement => {
      open_saved(namesakes).close()
      open_link_to(ours)
    }
    :redone_replacement => {
      open_saved(ours).close()
      other = open_link_to(namesakes)
      other.click("Undo")
      other
    }
    else => open_saved(ours)
  }
}

fn Upset.happen(self, other: BrowserTab) {
  match self {
    :entry | :undone_entry => {
      paste_list(other, namesakes)
      if self == :undone_entry { other.click("Undo") }
    }
    :new_street => {
      replace_with_new_street(other)
      paste_list(other, namesakes)
    }
    :link => _ = open_link_to(namesakes)
    :undone_replacement => other.click("Undo")
    :redone_replacement => other.click("Redo")
    :stranger | :namesake => {
      remove_in(other, "Ben")
      paste_list(other, "Ada, {if self == :stranger { "Xi" } else { "Ben" }}, 2026-03-01")
    }
  }
}

fn all_saved(tab: BrowserTab) -> List<(Text, Text)> {
  tab.stored_keys(:local).map(key => (key, tab.stored(:local, key) else panic("{key} has no text")))
}

// Gives a tab in a browser of its own all that `other` has saved, as if it had been frozen.
fn save_unheard(other: BrowserTab, frozen: BrowserTab) {
  for (key, text) in all_saved(other) { frozen.store(:local, key, text, is_heard: false) }
}

fn open_frozen_copy(other: BrowserTab) -> BrowserTab {
  open_street(browser: "frozen", stored: all_saved(other))
}

test "whatever another tab does, an open correction is made just if its neighbor is still there" {
  set_time_limit(10m)
  (correction, upset) = (each(Correction.all), each(Upset.all))

  // A frozen tab can't tell a namesake from the neighbor who was removed, as README.md says.
  is_frozen = upset != :namesake and each(false, true)
  other = upset.prepare()
  tab = if is_frozen { open_frozen_copy(other) } else { open_street() }
  correction.begin(tab)
  upset.happen(other)
  if is_frozen { save_unheard(other, tab) }

  theirs = other.stored(:local, "street")
  correction.confirm(tab)
  expect (tab.stored(:local, "street") != theirs) == upset.keeps_ben
}

test "after a save that this tab never heard of, a string's buttons work just if it's still there" {
  set_time_limit(5m)
  button = each("One more", "One fewer", "Remove all")
  upset = each(Upset.all.filter(each => each != :namesake))
  other = upset.prepare()
  tab = open_frozen_copy(other)
  upset.happen(other)
  save_unheard(other, tab)

  tab.click("{button} from Ada to Ben")
  expect (tab.stored(:local, "street") != other.stored(:local, "street")) == upset.keeps_ben
}

fn last_toast(tab: BrowserTab) -> Text { tab.texts(css(".toast"))[0].replace(" ×", "") }

test "Undo and Redo say what they did to favors outside the period, by button or by key" {
  tab = open_list("Ada, Ben, 2, 2026-03-01")
  paste_list(tab, "Ada, Dev, 40, 2026-05-01")
  choose(tab, "March 2026")
  is_by_key = each(false, true)
  if is_by_key { tab.press("ctrl+z") } else { tab.click("Undo") }
  expect last_toast(tab) == "A change was undone. 40 favors went, counting every period."
  expect helpers.period(tab) == "March 2026" and bead_count(tab) == 2
  if is_by_key { tab.press("ctrl+shift+z") } else { tab.click("Redo") }
  expect last_toast(tab) == "A change was redone. 40 favors came back, counting every period."
  choose(tab, "All time")
  expect bead_count(tab) == 42

  rename_in(tab, "Ben", "Benny")
  tab.click("Undo")
  expect last_toast(tab) == "A change was undone."
}

// Every kind of change, with how many favors it adds to the street in the test below.
table Change   | gain: Int {
  entry        | 1
  list         | 1998
  one_more     | 1
  one_fewer    | -1
  remove_all   | -2
  new_date     | 0
  renaming     | 0
  merge        | 0
  removal      | -42
  new_street   | -43
  large_street | 19
}

fn Change.make(self, tab: BrowserTab) {
  match self {
    :entry => hang(tab, "Uma", "Vic")
    :list => paste_list(tab, "Uma, Vic, 999, 2025-01-01\nUma, Vic, 999, 2025-02-01")
    :one_more => tab.click("One more from Ada to Ben")
    :one_fewer => tab.click("One fewer from Ada to Ben")
    :remove_all => tab.click("Remove all from Ada to Ben")
    :new_date | :renaming | :merge => {
      correction: Correction = match self {
        :new_date => :new_date
        :renaming => :renaming
        else => :merge_away
      }

      correction.begin(tab)
      correction.confirm(tab)
    }
    :removal => remove_in(tab, "Ben")
    :new_street => replace_with_new_street(tab)
    :large_street => {
      pick_example(tab, "Lantern Lane")
      tab.click("Replace it")
    }
  }
}

test "whatever the change, Undo and Redo say that they acted, and how the street's total moved" {
  set_time_limit(3m)
  made = each(Change.all)
  tab = open_saved("{ours}\nBen, Ada, 40, 2026-05-01")
  choose(tab, "March 2026")
  made.make(tab)
  for (button, done, gain) in [("Undo", "undone", -made.gain), ("Redo", "redone", made.gain)] {
    tab.click(button)
    moved =
      "{gain.abs().with_noun("favor", "favors")} {if gain < 0 { "went" } else { "came back" }}"
    ending = if gain == 0 { "" } else { " {moved}, counting every period." }
    expect last_toast(tab) == "A change was {done}.{ending}"
  }
}
