import test_tabs { BrowserTab, css, open_blank_tab, wait }
import ./helpers {
  bead_count, beads_in, caption, hang, lift_everything, names, necklace, necklace_sizes, necklaces,
  open_list, open_street, paste_list, reads_forward, refusals,
}

with test_tabs

const lantern_lane = "ab5 bc3 bd3 ca3 cd3 ce2 de6 di3 ed4 ef5 fg4 fh3 ga2 gh4 hc2 hi6 ig4"

test "the walk through the page in README.md goes as it says" {
  tab = open_list("Ada, Ben, 2, 2026-03-01\nBen, Cleo, 1, 2026-03-14\nCleo, Ada, 1, 2026-03-31")
  expect names(tab) == "Ada Ben Cleo"
  expect caption(tab) == "4 favors hang between the balconies. 1 necklace is hiding among them."
  lift_everything(tab)
  expect necklaces(tab) == ["Ada → Ben → Cleo → Ada"]
  expect necklace_sizes(tab) == ["3 beads, once around · lifted"]
  expect beads_in(tab, ".strings") == "ab1"
  expect caption(tab) == "3 of 4 favors came back around, and 1 flowed onward."
}

test "each favor hangs as one bead, on the string between its two neighbors" {
  tab = open_street()
  expect names(tab) == "Ada Ben Cleo Dev Elif Femi Greta Hugo Ines"
  expect beads_in(tab, ".strings") == lantern_lane
  expect caption(tab) == "62 favors hang between the balconies. 5 necklaces are hiding among them."
}

test "the necklaces rise shortest first, and the rest stay on their strings" {
  tab = open_street()
  lift_everything(tab)
  expect beads_in(tab, necklace(1)) == "de4 ed4"
  expect beads_in(tab, necklace(2)) == "ab3 bc3 ca3"
  expect beads_in(tab, necklace(3)) == "gh4 hi4 ig4"
  expect beads_in(tab, necklace(4)) == "ce2 ef2 fh2 hc2"
  expect beads_in(tab, necklace(5)) == "ab2 bd2 de2 ef2 fg2 ga2"
  expect beads_in(tab, ".strings") == "bd1 cd3 di3 ef1 fg2 fh1 hi2"
  expect tab.texts(css("{necklace(4)} .charm")) == ["Cl", "El", "Fe", "Hu"]
  expect caption(tab) == "49 of 62 favors came back around, and 13 flowed onward."
}

test "every frame has all 62 beads, even if the street curls and the lifting is called off" {
  tab = open_street()
  always(
    () => bead_count(tab) == 62,
    () => {
      tab.click("Lift the necklaces")
      wait(3s)
      expect caption(tab) == "Ada helped Ben, who helped Cleo, who helped Ada."
      tab.click("Curl the street")
      wait(1500ms)
      tab.click("Hang them back")
      wait(3s)
    },
  )
  expect beads_in(tab, ".strings") == lantern_lane
}

test "the slider lifts and lowers necklaces one at a time" {
  tab = open_street()
  tab.type("Necklaces to lift", "2")
  wait(5s)
  expect caption(tab) == "17 of 62 favors came back around so far. 3 necklaces are still hiding."
  tab.type("Necklaces to lift", "1")
  wait(2s)
  expect tab.texts(css(".steps .count")) == ["1 of 5"]
  expect tab.count(css(".strings .bead")) == 54
}

test "the street curls into a circle, and straightens again" {
  tab = open_street()
  ada = css(".name", text: "Ada")
  straight = tab.attribute(ada, "transform")
  tab.click("Curl the street")
  wait(3s)
  expect tab.attribute(ada, "transform") != straight
  tab.click("Curl the street")
  wait(3s)
  expect tab.attribute(ada, "transform") == straight
}

test "necklaces spin until they're told to stop" {
  tab = open_street()
  lift_everything(tab)
  ring = css("{necklace(1)} .spinning")
  before = tab.attribute(ring, "transform")
  wait(1s)
  tab.click("Spin")
  stopped = tab.attribute(ring, "transform")
  wait(1s)
  expect before != stopped and tab.attribute(ring, "transform") == stopped
}

test "with reduced motion, the necklaces are up at once and keep still" {
  tab = open_blank_tab()
  tab.set_reduced_motion(true)
  tab.visit("/")
  tab.click("Lift the necklaces")
  wait(100ms)
  expect tab.count(css(".necklace.lifted")) == 5 and not tab.is_checked("Spin")
}

// A field holds just what was typed, and a browser keeps that apart from the rest of the page.
fn all_reads_forward(tab: BrowserTab) -> Bool {
  tab.screen().lines().all(line => line.contains("<") or reads_forward(line))
}

test "no name changes how the words around it read, anywhere on the page" {
  set_time_limit(3m)
  name = each("\u{202e}Ada", "\u{2069}\u{202e}Ada", "Ada\u{2067}", "ש", "A\u{1c}ש", "٣")
  tab = open_list("{name}, Ben, 3\nBen, {name}")
  always(
    () => all_reads_forward(tab),
    () => {
      tab.click("Lift the necklaces")
      wait(3s)
      tab.click(css(".house[data-neighbor='0']"))
      tab.click(css(".necklace-list button"))
      hang(tab, name, "Cleo")
      hang(tab, "Cleo", name, times: "2")
      tab.type("Who helped?", name)
      tab.press("escape")
      tab.click(css("tbody tr:first-child [data-tip='Remove them all']"))

      paste_list(tab, "Ben, Cleo, {name}")
      expect refusals(tab) is [refusal] and refusal.contains("isn't a number")
      tab.click("Cancel")

      tab.click("Diary")
      tab.click(css("tbody tr:first-child button"))
      tab.click("Save")

      tab.click("Given and received")
      tab.click(css("tbody tr:first-child button"))
      tab.click("Rename")
      tab.click("Cancel")
      tab.click(css("tbody tr:first-child button"))
      tab.click("Remove, with their favors")
    },
  )
  expect names(tab) == "Ben Cleo"
}

test "no name changes how the words around it read, in a merge or its refusals" {
  set_time_limit(3m)
  name = each("\u{202e}Ada", "\u{2069}\u{202e}Ada", "Ada\u{2067}", "ש", "A\u{1c}ש", "٣")
  tab = open_list("{name}, Ben\nBen, {name}2\n{name}3, Ben")

  always(
    () => all_reads_forward(tab),
    () => {
      tab.click("Given and received")
      tab.click(css("tbody tr:first-child button"))
      tab.click("Merge into another neighbor")
      tab.click("Into whom?")
      tab.click(css("[role=option]:last-child"))
      other = open_street()
      other.click("Given and received")
      other.click(css("tbody tr:last-child button"))
      other.click("Remove, with their favors")
      expect refusals(tab) is [refusal] and refusal.contains("has meanwhile been removed")

      tab.click("Into whom?")
      tab.click(css("[role=option]:last-child"))
      tab.click("Merge")
    },
  )
  expect tab.count(css(".house")) == 2 and bead_count(tab) == 2
}

test "the page fits a phone, with a picture that's taller than it's wide" {
  tab = open_street()
  tab.resize(360, 740)
  wait(1s)
  picture = tab.bounding_box(css("#picture"))
  expect picture.height > picture.width
  expect not tab.overflows_horizontally(css("html"))
  expect not tab.bounding_box("One more from Ada to Ben")
    .overlaps(tab.bounding_box("Remove all from Ada to Ben"))
}

test "the fullest street is drawn and lifted, bead for bead" {
  set_time_limit(2m)
  lines = List.filled_by(999, i => "No. {i % 24}, No. {(i + 1 + i / 24 % 11) % 24}")
  tab = open_list(lines.join("\n"))
  expect tab.count(css(".strings .bead")) == 999 and tab.count(css(".house")) == 24
  lift_everything(tab)
  expect bead_count(tab) == 999
  expect tab.count(css(".necklace.lifted")) == tab.count(css(".necklace-list li"))

  // This table has no buttons for paging, so everyone has to fit on its first page.
  tab.click("Given and received")
  expect tab.count(css("tbody tr")) == 24
}

test "the page survives someone who clicks and types at random" {
  set_time_limit(2m)
  tab = open_street()
  tab.click("Lift the necklaces")
  wait(3s)
  tab.run_random_steps(80)
}
