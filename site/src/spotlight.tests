import test_tabs { BrowserTab, css }
import ./helpers {
  caption, lift_everything, necklace_sizes, open_list, open_menu, open_street, reads_forward,
}

with test_tabs

fn lit(tab: BrowserTab, selector: Str) -> Int {
  tab.count(css("{selector}:not(.dimmed):not(.asleep)"))
}

fn entry(number: Int) -> Text { css(".necklace-list li:nth-child({number}) button") }

test "the list names each necklace's neighbors in the order that the help went" {
  tab = open_street()
  expect tab.texts(css(".necklace-list li:nth-child(4) bdi"))
    == ["Cleo", "Elif", "Femi", "Hugo", "Cleo"]
  tab.type("Necklaces to lift", "1")
  test_tabs.wait(3s)
  expect necklace_sizes(tab) == [
    "8 beads, 4 times around · lifted",
    "9 beads, 3 times around",
    "12 beads, 4 times around",
    "8 beads, twice around",
    "12 beads, twice around",
  ]
}

test "picking a necklace lights its strings, and once it's up, the trail that it left" {
  tab = open_street()
  tab.click(entry(3))
  expect caption(tab) == "Greta helped Hugo, who helped Ines, who helped Greta."
  expect (lit(tab, ".house"), lit(tab, ".strings .strand"), lit(tab, ".trail")) == (3, 3, 0)
  lift_everything(tab)
  expect (lit(tab, ".necklace"), lit(tab, ".strings .strand"), lit(tab, ".trail")) == (1, 0, 3)
  tab.click(entry(3))
  expect lit(tab, ".house") == 9
}

test "picking a house tells that neighbor's story" {
  tab = open_street()
  lift_everything(tab)
  tab.click(css(".house[data-neighbor='3']"))
  expect caption(tab) == "Dev gave 9 favors and received 10. Of those given, 6 came back around."
  expect (lit(tab, ".house"), lit(tab, ".strings .strand"), lit(tab, ".necklace")) == (5, 3, 2)
  tab.click("Show everyone")
  expect lit(tab, ".necklace") == 5
}

test "the spotlight goes off when its necklace is broken" {
  tab = open_street()
  tab.click(entry(each(2, 5)))
  tab.click("Remove all from Ada to Ben")
  expect caption(tab).starts_with("57 favors hang") and lit(tab, ".house") == 9
}

test "a neighbor can be picked from the table too, which needs no pointer" {
  tab = open_street()
  open_menu(tab, "Ines")
  tab.click("Show in the picture")
  expect caption(tab) == "Ines gave 4 favors and received 9."
}

test "a right-to-left override in a name doesn't turn the caption backward" {
  tab = open_list("\u{202e}Ada, Ben, 12")
  tab.click(css(".house[data-neighbor='0']"))
  expect caption(tab).ends_with(" gave 12 favors and received 0.") and reads_forward(caption(tab))
}
