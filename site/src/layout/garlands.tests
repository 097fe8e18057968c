import ../examples { Example }
import ../rules/helpers { favors }
import ../rules/lifting { lift_all }
import ./ground { Ground }

const hoop = Hoop { center: Point { x: 300.0, y: 150.0 }, radius: 80.0 }

fn look_alike(these: [Strand], those: [Strand]) -> Bool {
  (ours, theirs) = (these.flat_map(strand => strand.beads), those.flat_map(strand => strand.beads))
  ours.size == theirs.size
    and ours.all(bead => theirs.any(other => (other.middle - bead.middle).length() < 0.001))
}

test "no bead jumps, appears or vanishes as a necklace takes off or lands" {
  homes = houses.arrange(Example.lantern_lane.street().names, Ground {
    stage: :wide,
    curl: each(0.0, 1.0),
  })

  before = favors("ab ab ab bc bc ca ca ca ca")
  necklace = lift_all(before).necklaces[0]
  slack = Map.of(favors("ab ca"), favor => (favor, 20.0 * F64(favor.helper - 1)))

  takeoff = rise(necklace, before, homes, slack, hoop, 0.0, 0.0)
  expect look_alike(
    strings.hang(before, homes, slack),
    takeoff.garland.strands + takeoff.left_behind,
  )

  landing = rise(necklace, before, homes, slack, hoop, 0.0, 1.0)
  expect look_alike(aloft(necklace, hoop).strands, landing.garland.strands)
  expect look_alike(strings.hang(favors("ab ca ca"), homes, slack), landing.left_behind)
}

test "a necklace goes clockwise, with each strand ending at the charm of whoever it helped" {
  garland = aloft(lift_all(favors("ac cb bd da")).necklaces[0], hoop)
  expect garland.charms.map(charm => "{charm.neighbor} at {charm.middle.svg()}")
    == ["0 at 300.0 70.0", "2 at 380.0 150.0", "1 at 300.0 230.0", "3 at 220.0 150.0"]
  expect garland.strands[0].cord.points.last()?.svg() == "380.0 150.0"
}

test "a necklace lands turned as far as the others have spun" {
  homes = houses.arrange(Example.lantern_lane.street().names, Ground { stage: :wide, curl: 0.0 })
  swap = favors("ab ba")
  landing = rise(lift_all(swap).necklaces[0], swap, homes, Map(), hoop, pi / 2.0, 1.0)
  expect landing.garland.charms[0].middle.svg() == "380.0 150.0"
}
