// Raises or lowers the strings whose beads would hide each other.
import ../rules/favor { Favor }
import ../rules/lifting { distinct }
import ../rules/necklace { copies }
import ./houses { House }
import ./point { Point, blend }
import ./strings { Line, Slack }
import ./thread { Seat }

// Two beads are clear of each other when their middles are this many radii apart.
const clear_radii = 2.1

// The heights that a string tries, in gaps below its usual one.
const steps = [0, -1, 1, -2, 2, -3, 3, -4, 4, -5, 5, -6, 6, -7, 7, -8, 8]

// If more strings than this find no clear height, the street is too crowded for another try.
const few = 3

// `homes` stand in a straight row. The longest strings choose first, and so they hang lowest.
pub fn spread(favors: [Favor], homes: [House]) -> Slack {
  order = distinct(favors).sorted_by(each => -span(each, homes).round())
  (slack, stuck) = take_turns(order, favors, homes)
  if stuck.is_empty() or stuck.size > few { return slack }

  // The others may be able to make way for them.
  (retried, still_stuck) =
    take_turns(stuck + order.filter(each => not stuck.has(each)), favors, homes)
  if still_stuck.size < stuck.size { retried } else { slack }
}

// Also returns the strings that found no clear height.
fn take_turns(order: [Favor], favors: [Favor], homes: [House]) -> (Slack, List<Favor>) {
  first = homes.first() else return (Map(), [])
  var slack: Slack = Map(), stuck = List<Favor>()
  var taken = Spots { gap: clear_radii * strings.bead_radius(first) }
  for favor in order {
    count = copies(favors, favor)
    (drop, crowding) = least_crowded(favor, count, homes, taken)
    slack[favor] = drop
    if crowding > 0.0 { stuck.push(favor) }
    for spot in covered(strings.drape(favor, homes, drop), count) { taken.add(spot) }
  }

  (slack, stuck)
}

fn span(favor: Favor, homes: [House]) -> F64 {
  (houses.find(homes, favor.helper).doorstep - houses.find(homes, favor.helped).doorstep).length()
}

// Returns how far to drop the string, and how crowded its beads are there.
fn least_crowded(favor: Favor, count: Int, homes: [House], taken: Spots) -> (F64, F64) {
  var best = 0.0, least = F64.infinity()
  for step in steps {
    drop = F64(step) * taken.gap
    line = strings.drape(favor, homes, drop)
    if step != 0 and not hangs_freely(line, homes[0].doorstep.y) { continue }
    crowding = covered(line, count).sum(spot => taken.crowding(spot))
    if crowding < least { (best, least) = (drop, crowding) }
    if least == 0.0 { break }
  }

  (best, least)
}

// It still sags, and its beads keep off the pavement.
fn hangs_freely(line: Line, pavement_y: F64) -> Bool {
  points = line.cord.points
  chord_y = (points[0].y + points[points.size - 1].y) / 2.0
  points[points.size / 2].y > chord_y + line.bead_radius
    and points.all(point => point.y + line.bead_radius < pavement_y)
}

// Points all along the row of beads, since those that stay will close up as others are lifted.
fn covered(line: Line, count: Int) -> List<Point> {
  seats = line.seats(count)
  (from, to) = (seats[0].share, seats[count - 1].share)
  radii = (to - from) * line.cord.length() / line.bead_radius
  parts = radii.to_int_clamped(1, 2 * count)
  shares = List.filled_by(parts + 1, i => blend(from, to, F64(i) / F64(parts)))
  shares.map(share => line.cord.bead(Seat { share, radius: line.bead_radius }).middle)
}

// Each spot is listed in its own square of a grid and the eight around it, so that it takes just
// one look to find all that are within `gap` of a point.
type Spots { gap: F64, near: Map<(Int, Int), List<Point>> = Map() }

fn Spots.square(self, point: Point) -> (Int, Int) { (@index(point.x), @index(point.y)) }

fn Spots.index(self, along: F64) -> Int {
  (along / @gap).floor().to_int() else panic("a bead is nowhere in the picture")
}

fn Spots.add(edit self, spot: Point) {
  (column, row) = @square(spot)
  for x in column - 1..=column + 1 {
    for y in row - 1..=row + 1 { @near.get_or_insert((x, y), []).push(spot) }
  }
}

// How far the spots that are taken reach into the gap around this one.
fn Spots.crowding(self, spot: Point) -> F64 {
  others = @near.get(@square(spot)) else return 0.0
  others.sum(other => max(@gap - (other - spot).length(), 0.0))
}
