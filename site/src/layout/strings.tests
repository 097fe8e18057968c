import ../examples { Example }
import ../rules/helpers { favors }
import ./ground { Ground }

fn lane(curl: F64) -> List<House> {
  houses.arrange(Example.lantern_lane.street().names, Ground { stage: :wide, curl })
}

test "a string runs from the helper's balcony to that of whoever was helped" {
  homes = lane(each(0.0, 0.4, 1.0))
  points = drape(favors("gb")[0], homes, each(0.0, -30.0)).cord.points
  expect (points[0] - homes[6].balcony()).length() < 0.001
  expect (points[points.size - 1] - homes[1].balcony()).length() < 0.001
}

test "beads point the way that the favor went" {
  strands = hang(favors("ac ac ca"), lane(0.0), Map())
  expect strands.map(strand => strand.beads.map(bead => bead.heading.cos().round()))
    == [[1.0, 1.0], [-1.0]]
}

test "the two strings of a swap don't hide each other" {
  strands = hang(favors(each("ab ba", "ae ea", "ai ia")), lane(each(0.0, 1.0)), Map())
  (there, back) = (strands[0].beads[0], strands[1].beads[0])
  expect (there.middle - back.middle).length() > there.radius + back.radius
}

test "even the longest, fullest string keeps its beads off the pavement" {
  homes = lane(0.0)
  beads = hang(List.filled(999, favors("ai")[0]), homes, Map())[0].beads
  expect beads.size == 999
  expect beads.all(bead => bead.middle.y + bead.radius < homes[0].doorstep.y)
}
