// A length of thread, and the beads on it. Strings and necklaces are both made of these, so that
// one can turn into the other.
import ./point { Point, blend }

const segments = 24

// A bead is a drop that points the way the favor went, so it takes more room than its diameter.
pub const bead_pitch = 2.6
const smallest_bead = 2.2

// The points are evenly spaced, from the helper's end to that of the neighbor who was helped.
pub type Thread { pub readonly points: List<Point> }

// Where a bead sits on its thread, from 0 to 1, and how big it is.
pub data Seat { share: F64, radius: F64 }

pub data Bead { middle: Point, heading: F64, radius: F64 }

pub fn Thread.along(curve: fn(F64) -> Point) -> Thread {
  rough = List.filled_by(segments + 1, i => curve(F64(i) / F64(segments)))
  strides = strides_of(rough)
  step = strides.sum() / F64(segments)
  Thread { points: List.filled_by(segments + 1, i => walk(rough, strides, F64(i) * step)) }
}

pub fn Thread.length(self) -> F64 { strides_of(@points).sum() }

// How far it is from each point to the next.
fn strides_of(points: [Point]) -> List<F64> {
  List.filled_by(points.size - 1, i => (points[i + 1] - points[i]).length())
}

fn walk(points: [Point], strides: [F64], distance: F64) -> Point {
  var left = distance
  for i, stride in strides {
    if left < stride { return points[i].toward(points[i + 1], left / stride) }
    left -= stride
  }

  points[points.size - 1]
}

pub fn Thread.toward(self, other: Thread, share: F64) -> Thread {
  Thread { points: List.filled_by(segments + 1, i => @points[i].toward(other.points[i], share)) }
}

// Moves each bead this share of the way from one seat to another.
pub fn slide(from: [Seat], to: [Seat], share: F64) -> List<Seat> {
  require from.size == to.size

  List.filled_by(from.size, i => Seat {
    share: blend(from[i].share, to[i].share, share),
    radius: blend(from[i].radius, to[i].radius, share),
  })
}

// Gathers beads in the middle of the thread, `clearance` away from its ends. They shrink to fit.
pub fn Thread.seats(self, count: Int, largest: F64, clearance: F64) -> List<Seat> {
  claim result.size == max(count, 0)

  length = max(@length(), 1.0)
  room = max(length - 2.0 * clearance, length / 3.0)
  pitch = min(largest * bead_pitch, room / F64(count))
  radius = max(pitch / bead_pitch, min(smallest_bead, largest))
  List.filled_by(max(count, 0), i => Seat {
    share: 0.5 + (F64(i) - F64(count - 1) / 2.0) * pitch / length,
    radius,
  })
}

pub fn Thread.bead(self, seat: Seat) -> Bead {
  position = seat.share * F64(segments)
  i = position.floor().to_int_clamped(0, segments - 1)
  (from, to) = (@points[i], @points[i + 1])
  Bead {
    middle: from.toward(to, position - F64(i)),
    heading: (to.y - from.y).atan2(to.x - from.x),
    radius: seat.radius,
  }
}
