// These cover both "When?" and the Diary's "New date".
import json
import test_tabs { BrowserTab, css, open_blank_tab }
import ../helpers {
  bead_count, diary, hang, names, open_list, open_new_street, open_street, refusals, start_redating,
}
import ../rules/street { Street }

with test_tabs

const bad_date =
  "That date is unfinished, or isn’t on the calendar. Correct it, or empty it for no date."

const far_date = "A date has to be from 2000 to 2099."

// Presses keys such as "0 4 right backspace" in a date field, which begins with the month.
fn press_keys(tab: BrowserTab, field: Str, keys: Str) {
  tab.focus(field)
  for key in keys.words() { tab.press(key) }
}

fn saved_days(tab: BrowserTab) -> List<Text> {
  saved = json.decode<Street>(tab.stored(:local, "street") else panic("nothing was saved"))
  saved.favors.map(favor => favor.day.map(day => "{day}") else "none")
}

// A test begins on 1 March 2027, at nine in the morning in Greenwich.
test "When? starts at the user's own today" {
  (zone, today) = each(("Pacific/Honolulu", "2027-02-28"), ("Asia/Tokyo", "2027-03-01"))
  tab = open_blank_tab()
  tab.set_time_zone(zone)
  tab.visit("/")
  expect tab.value("When?") == today
  hang(tab, "Ada", "Ben")
  expect saved_days(tab).last() == today
}

test "When? stays after an entry, and may be emptied" {
  tab = open_new_street()
  for when in ["2026-04-02", ""] {
    tab.type("When?", when)
    hang(tab, "Ada", "Ben", times: "2")
    expect tab.value("When?") == when
  }

  expect saved_days(tab) == ["2026-04-02", "2026-04-02", "none", "none"]
}

test "a date outside 2000 to 2099 is refused" {
  tab = open_street()
  tab.type("When?", each("1999-12-31", "2100-01-01"))
  hang(tab, "Ada", "Jun")
  expect refusals(tab) == [far_date]
  expect bead_count(tab) == 62
}

test "a half-erased date, or a year of two digits, isn't taken for no date" {
  tab = open_street()
  if each(false, true) {
    tab.press_in("When?", "backspace")
  } else {
    tab.type("When?", "0026-03-14")
  }

  hang(tab, "Ada", "Jun")
  expect bead_count(tab) == 62 and tab.is_focused("When?")
  tab.type("When?", "2026-04-02")
  hang(tab, "Ada", "Jun")
  expect bead_count(tab) == 63
}

test "31 April is refused until it's corrected, though it was typed before the names" {
  set_time_limit(2m)
  tab = open_new_street()
  press_keys(tab, "When?", "0 4 3 1 2 0 2 6")
  tab.click("Who helped?")
  hang(tab, "Uma", "Vic")
  expect names(tab) == "" and refusals(tab) == [bad_date]
  tab.click("Hang it up")
  expect names(tab) == "" and refusals(tab) == [bad_date]
  expect (tab.value("Who helped?"), tab.value("Helped whom?")) == ("Uma", "Vic")

  press_keys(tab, "When?", "0 4 3 0")
  tab.click("Hang it up")
  expect diary(tab) == ["30 April 2026, Uma, Vic, 1"]
}

// The keys that put each kind of mistake in a date field, and why it's refused.
fn mistyped_date() -> (Str, Str) {
  each(
    ("0 4 3 1 2 0 2 6", bad_date),
    ("0 2 2 9 2 0 2 6", bad_date),
    ("backspace", bad_date),
    ("backspace right backspace", bad_date),
    ("0 3 1 4 2 6", far_date),
    ("0 3 1 4 2 0 2 6 6", far_date),
  )
}

// The two ways out of a mistake, and the day that each asks for.
const mended = ("0 4 3 0 2 0 2 6", "30 April 2026")
const emptied = ("backspace right backspace right backspace", "No date")

test "whatever is clicked after a mistyped date, a favor gets only the day that's then asked for" {
  set_time_limit(5m)
  (mistake, reason) = mistyped_date()
  (clicked, (keys, day)) = each(
    ("Who helped?", mended),
    ("Who helped?", emptied),
    ("Diary", mended),
    ("Curl the street", emptied),
  )
  tab = open_new_street()
  press_keys(tab, "When?", mistake)
  tab.click(clicked)
  hang(tab, "Uma", "Vic")
  for _ in 0..2 {
    expect names(tab) == "" and refusals(tab) == [reason]
    expect (tab.value("Who helped?"), tab.value("Helped whom?")) == ("Uma", "Vic")
    tab.click("Given and received")
    tab.click("Hang it up")
  }

  press_keys(tab, "When?", keys)
  tab.click("Hang it up")
  expect diary(tab) == ["{day}, Uma, Vic, 1"]
}

test "whatever is clicked after a mistyped date, a row gets only the day that's then asked for" {
  set_time_limit(5m)
  (mistake, reason) = mistyped_date()
  (keys, day) = each(mended, emptied)
  tab = open_list("Uma, Vic, 2026-03-01")
  before = tab.stored(:local, "street")
  start_redating(tab, "from Uma to Vic, 1 March 2026")
  press_keys(tab, "New date", mistake)
  for clicked in ["Dismiss", css("dialog h2")] {
    tab.click(clicked)
    tab.click("Save")
    expect tab.stored(:local, "street") == before
    expect refusals(tab) == [reason]
  }

  press_keys(tab, "New date", keys)
  tab.click("Save")
  expect diary(tab) == ["{day}, Uma, Vic, 1"]
}
