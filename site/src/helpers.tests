import json
import test_tabs { BoundingBox, BrowserTab, css, open_blank_tab, role, wait }
import ./layout/point { Point }
import ./rules/favor_list
import ./rules/link
import ./rules/street { Street }

// Opens the page with few frames, which makes waiting for the necklaces cheap. `stored` has the
// keys and texts to put in the browser's storage first.
pub fn open_street(
  address: Str = "/",
  browser: Str = "tab",
  stored: [(Text, Text)] = [],
) -> BrowserTab {
  tab = open_blank_tab(browser: browser)
  tab.set_frame_rate(5)
  for (key, text) in stored { tab.store(:local, key, text) }
  tab.visit(address)
  tab
}

pub fn lift_everything(tab: BrowserTab) {
  tab.click("Lift the necklaces")
  wait(11s)
}

pub fn caption(tab: BrowserTab) -> Text { tab.texts(css(".caption"))[0] }

// Reads a part of the picture back. "ab2 bc1" is two beads from neighbor 0 to 1, and one from 1
// to 2.
pub fn beads_in(tab: BrowserTab, part: Str) -> Text {
  List
    .filled_by(tab.count(css("{part} .strand")), i => {
      strand = "{part} .strand:nth-child({i + 1})"
      favor = tab.attribute(css(strand), "data-favor") else panic("a strand has no favor")
      letters = favor.split('-').list().map(number => "{Char(number[0] - '0' + 'a')}")
      "{letters.join("")}{tab.count(css("{strand} .bead"))}"
    })
    .join(" ")
}

pub fn necklace(number: Int) -> Text { ".necklace[data-number='{number}']" }

pub fn hang(tab: BrowserTab, giver: Str, receiver: Str, times: Str = "1") {
  tab.type("Who helped?", giver)
  tab.type("Helped whom?", receiver)
  tab.type("How many times?", times)
  tab.click("Hang it up")
}

// Starts a new street, and pastes this list into it.
pub fn open_list(list: Str) -> BrowserTab {
  tab = open_new_street()
  paste_list(tab, list)
  tab
}

pub fn open_new_street(browser: Str = "tab") -> BrowserTab {
  tab = open_street(browser: browser)
  tab.click("New street")
  tab
}

// Opens a save that was made from this list. That skips the example, which is slow to draw.
pub fn open_saved(list: Str) -> BrowserTab {
  open_street(stored: [("street", json.encode(favor_list.add_to(Street(), list)))])
}

pub fn paste_list(tab: BrowserTab, list: Str) {
  tab.click("Or paste a whole list")
  tab.paste("List of favors", list)
  tab.click("Hang them up")
}

// Opens a tab at a link that was made from this list, and lets it replace someone's own street.
pub fn open_link_to(list: Str) -> BrowserTab {
  tab = open_street(address: "/#street={link.write(favor_list.add_to(Street(), list))}")
  tab.click("Replace it")
  tab
}

// Starts a new street in place of someone's own.
pub fn replace_with_new_street(tab: BrowserTab) {
  tab.click("New street")
  tab.click("Replace it")
}

pub fn pick_example(tab: BrowserTab, title: Str) {
  tab.click("Examples")
  tab.click(title)
}

// Presses Share, and returns the address at which another tab opens the link.
pub fn share(tab: BrowserTab) -> Text {
  tab.click("Share")
  "/#{tab.copied()?.cut('#').1 else panic("no link was copied")}"
}

// What the forms on show, in a dialog or not, have refused.
pub fn refusals(tab: BrowserTab) -> List<Text> { tab.texts(css("form [role=alert]")) }

pub const the_list = """
  Ada, Ben, 2, 2026-03-01
  Ben, Cleo, 2026-03-14
  Cleo, Ada, 1, 2026-03-31
  Ben, Ada, 3, 2026-04-01
  Ada, Ben, 2026-04-20
  Dev, Ada, 2025-12-31
  Cleo, Dev, 3
  """

pub const the_pair = "Ada, Ben, 2, 2026-03-01\nAda, Cleo, 3, 2026-03-01"

// Cloe is a slip for Cleo.
pub const misspelled = """
  Ada, Ben, 2, 2026-03-01
  Ben, Cloe, 2026-03-14
  Cleo, Ada, 2026-03-31
  Cleo, Dev, 2026-04-02
  Cloe, Dev, 3, 2026-04-02
  Dev, Cloe
  """

pub const two_full_months = "Ada, Ben, 999, 2026-01-10\nBen, Ada, 600, 2026-02-10\nAda, Ben, 5"

pub fn period(tab: BrowserTab) -> Text { tab.texts(css("#period"))[0] }

pub fn choose(tab: BrowserTab, title: Str) {
  tab.click("Period")
  tab.click(role(:option, title))
}

pub fn choose_months(tab: BrowserTab, first: Str, last: Str) {
  tab.click("Several months")
  tab.type("First month", first)
  tab.type("Last month", last)
  tab.click("Show them")
}

pub fn column(tab: BrowserTab, number: Int) -> Text {
  tab.texts(css("tbody tr > :nth-child({number})")).join(" ")
}

// Opens the Diary, and reads each of its rows.
pub fn diary(tab: BrowserTab) -> List<Text> {
  tab.click("Diary")
  tab.texts(css("tbody tr > :nth-child(-n+4)")).chunks(4).map(cells => cells.join(", "))
}

// `row` is as in "from Ada to Ben, 1 March 2026".
pub fn start_redating(tab: BrowserTab, row: Str) {
  tab.click("Diary")
  tab.click("Change the date {row}")
}

pub fn save_date(tab: BrowserTab, date: Str) {
  tab.type("New date", date)
  tab.click("Save")
}

pub fn open_menu(tab: BrowserTab, name: Str) {
  tab.click("Given and received")
  tab.click("Change {name}")
}

pub fn remove_in(tab: BrowserTab, name: Str) {
  open_menu(tab, name)
  tab.click("Remove, with their favors")
}

pub fn start_renaming(tab: BrowserTab, name: Str) {
  open_menu(tab, name)
  tab.click("Rename")
}

pub fn save_name(tab: BrowserTab, name: Str) {
  tab.type("New name", name)
  tab.click("Save")
}

pub fn rename_in(tab: BrowserTab, name: Str, new_name: Str) {
  start_renaming(tab, name)
  save_name(tab, new_name)
}

pub fn start_merging(tab: BrowserTab, name: Str) {
  open_menu(tab, name)
  tab.click("Merge into another neighbor")
}

pub fn pick_to_merge_into(tab: BrowserTab, name: Str) {
  tab.click("Into whom?")
  tab.click(role(:option, name))
}

// Goes as far as the "Merge" button.
pub fn propose_merge(tab: BrowserTab, stray: Str, kept: Str) {
  start_merging(tab, stray)
  pick_to_merge_into(tab, kept)
}

pub fn merge_in(tab: BrowserTab, stray: Str, kept: Str) {
  propose_merge(tab, stray, kept)
  tab.click("Merge")
}

pub fn necklaces(tab: BrowserTab) -> List<Text> { tab.texts(css(".necklace-list .members")) }
pub fn necklace_sizes(tab: BrowserTab) -> List<Text> { tab.texts(css(".necklace-list small")) }
pub fn names(tab: BrowserTab) -> Text { tab.texts(css(".name")).join(" ") }
pub fn bead_count(tab: BrowserTab) -> Int { tab.count(css(".bead")) }

pub fn center(box: BoundingBox) -> Point {
  Point { x: box.x + box.width / 2.0, y: box.y + box.height / 2.0 }
}

// Whether a line reads from left to right, apart from the pieces that are isolated in it. This
// follows Unicode's bidirectional algorithm, and knows the letters that the tests use.
pub fn reads_forward(line: Str) -> Bool {
  var open_isolates = 0
  for c in line.chars {
    match c {
      '\u{2066}'..='\u{2068}' => open_isolates += 1
      '\u{2069}' => open_isolates = max(open_isolates - 1, 0)
      '\u{1c}'..='\u{1e}' | '\u{85}' | '\u{2029}' => open_isolates = 0  // These end a paragraph.
      '\u{202b}' | '\u{202e}' | '\u{200f}' | '\u{61c}' | 'ש' | 'م' | '٣' | 'ﻡ'
        | '𞤀' => if open_isolates == 0 { return false }
      else => {}
    }
  }

  open_isolates == 0
}
