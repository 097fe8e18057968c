import test_tabs { css, wait }
import ../helpers { center, open_list }

with test_tabs

test "on the screen, each name is nearer to its own roof than to any other" {
  tab = open_list("Ada, Ben, 3\nBen, Cleo\nCleo, Ada")
  if each(false, true) { tab.click("Curl the street") }
  wait(3s)

  roofs = [0, 1, 2].map(number => center(tab.bounding_box(css("[data-neighbor='{number}'] .roof"))))
  for own, name in ["Ada", "Ben", "Cleo"] {
    middle = center(tab.bounding_box(css(".name", text: name)))
    expect roofs.min_by(roof => (roof - middle).length()) == roofs[own]
  }
}
