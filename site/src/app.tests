import test_tabs { css, open_tab, wait }

with test_tabs

test "the street curls into a circle, and straightens again" {
  tab = open_tab("/")
  expect tab.texts(css(".name")).join(" ") == "Ada Ben Cleo Dev Elif Femi Greta Hugo Ines"
  ada = css(".name", text: "Ada")
  straight = tab.attribute(ada, "transform")
  tab.click("Curl the street")
  wait(2s)
  expect tab.attribute(ada, "transform") != straight
  tab.click("Curl the street")
  wait(2s)
  expect tab.attribute(ada, "transform") == straight
}

test "each favor hangs as one bead, on the string between its two neighbors" {
  tab = open_tab("/")
  expect tab.count(css(".strings .bead")) == 62
  expect tab.count(css(`.strings [data-favor="3-4"] .bead`)) == 6
  expect tab.count(css(`.strings [data-favor="4-3"] .bead`)) == 4
}
