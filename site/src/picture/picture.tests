// Those that ask where things are on the screen run in a real browser.
import test_tabs { css }
import ../helpers {
  caption, lift_everything, merge_in, necklace_sizes, necklaces, open_list, open_street, rename_in,
}

with test_tabs

fn house(number: Int) -> Text { css(".house[data-neighbor='{number}'] .wall") }

test "a string is drawn from the middle of one house to the middle of the other" {
  tab = open_street()
  (cleo, hugo) = (tab.bounding_box(house(2)), tab.bounding_box(house(7)))
  cord = tab.bounding_box(css("[data-favor='7-2'] .cord"))
  expect cord.x.is_near(cleo.x + cleo.width / 2.0, 3.0)
  expect (cord.x + cord.width).is_near(hugo.x + hugo.width / 2.0, 3.0)
  expect tab.attribute(css("[data-favor='7-2'] > g"), "fill") == "url(#glass-7)"
}

test "a press picks a house, but dragging the zoomed picture doesn't" {
  tab = open_street()
  tab.click("Zoom in")
  test_tabs.wait(1s)
  tab.point_at(house(4), 30.0, 30.0)
  tab.pointer_down()
  tab.point_at(house(4), 90.0, 30.0)
  tab.pointer_up()
  expect caption(tab).starts_with("62 favors hang")

  test_tabs.wait(2s)
  tab.point_at(house(4), 30.0, 30.0)
  tab.pointer_down()
  tab.pointer_up()
  expect caption(tab) == "Elif gave 9 favors and received 8."
}

const look_alikes = """
  Maple Street 12, Maple Street 14
  Maple Street 14, Maple Street 16
  Maple Street 16, Maple Street 12
  Mark, Maria
  Maria, Mary
  Mary, Mark
  Ada, Ben
  Ben, Ada
  """

test "neighbors whose names begin alike have nameplates and charms of their own" {
  tab = open_list(look_alikes)
  lift_everything(tab)
  (plates, charms) = (tab.texts(css(".name")), tab.texts(css(".charm")))
  expect Set.of(plates).size == 8 and Set.of(charms).size == 8
  expect plates[0].contains("12") and plates[1].contains("14") and plates[2].contains("16")
  expect plates[3..] == ["Mark", "Maria", "Mary", "Ada", "Ben"] and charms[..2] == ["Ad", "Be"]
}

test "a charm's three characters fit inside its ring, however wide they are" {
  tab = open_list(
    "WWW, WWM\nWWM, 李小龍\n李小龍, 李小明\n李小明, 😀😀😀\n😀😀😀, 😀😀🐝\n😀😀🐝, WWW"
  )
  tab.click("Spin")
  lift_everything(tab)
  expect tab.texts(css(".charm")) == ["WWW", "WWM", "李小龍", "李小明", "😀😀😀", "😀😀🐝"]
  rings = tab.bounding_boxes(css(".charm circle"))
  for i, letters in tab.bounding_boxes(css(".charm text")) {
    expect letters.width.hypot(letters.height) < rings[i].width
  }
}

test "a nameplate and a charm are shortened again once their rival is renamed" {
  tab = open_list("Maple Street 12, Maple Street 14\nMaple Street 14, Maple Street 12")
  lift_everything(tab)
  rename_in(tab, "Maple Street 14", "Ben")
  expect tab.texts(css(".name")) == ["Maple Stree…", "Ben"]
  expect tab.texts(css(".charm")) == ["M1", "Be"]
}

test "a zero-width space before Ada takes no letter from her charm" {
  tab = open_list("\u{200b}Ada, Ben, 4\nBen, Cleo, 2\nDev, Ada")
  merge_in(tab, "Ben", "Dev")
  lift_everything(tab)
  expect necklaces(tab).map(story => story.replace("\u{200b}", "")) == ["Ada → Dev → Ada"]
  expect necklace_sizes(tab) == ["2 beads, once around · lifted"]
  expect tab.texts(css(".necklace .charm")) == ["Ad", "De"]
}
