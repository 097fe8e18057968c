// Drapes strings of beads between the balconies.
import ../rules/favor { Favor }
import ../rules/lifting { distinct }
import ../rules/necklace { copies }
import ./houses { House }
import ./point { Point, blend }
import ./thread { Bead, Seat, Thread }

// The beads that one neighbor gave another, on a string or as a part of a necklace.
pub data Strand { favor: Favor, cord: Thread, beads: List<Bead> }

pub fn Strand.new(favor: Favor, cord: Thread, seats: [Seat]) -> Strand {
  Strand { favor, cord, beads: seats.map(seat => cord.bead(seat)) }
}

// A thread before it has any beads.
pub data Line { cord: Thread, bead_radius: F64, clearance: F64 }

pub fn Line.seats(self, count: Int) -> List<Seat> { @cord.seats(count, @bead_radius, @clearance) }

// How much lower than usual each string hangs while the street is straight.
pub type Slack = Map<Favor, F64>

pub fn bead_radius(beside: House) -> F64 { 8.5 * beside.scale.sqrt() }

pub fn drape(favor: Favor, homes: [House], drop: F64) -> Line {
  (from, to) = (houses.find(homes, favor.helper), houses.find(homes, favor.helped))
  (start, end) = (from.balcony(), to.balcony())
  span = max((end - start).length(), 1.0)
  down = (Point.upward(from.lean) + Point.upward(to.lean)) * -0.5

  // Each string keeps to its right, which parts it from the one that comes back the other way.
  belly = down * (sag(from, to, homes) + drop * from.stretch)
    + (end - start).turned_right() * (13.0 / span)

  Line {
    cord: Thread.along(t => start.toward(end, t) + belly * (4.0 * t * (1.0 - t))),
    bead_radius: bead_radius(from),
    clearance: 16.0 * from.scale,
  }
}

// Longer strings usually hang lower.
fn sag(from: House, to: House, homes: [House]) -> F64 {
  span = (to.doorstep - from.doorstep).length()
  headroom = (from.headroom() + to.headroom()) / 2.0
  lowest_balcony = homes.map(house => house.headroom()).min() else headroom

  houses_apart = span / (houses.width * from.scale)
  dip = 0.88 * ((houses_apart - 0.55) * 3.5 / max(F64(homes.size), 9.0)).tanh()
  when_straight = headroom - lowest_balcony * (1.0 - dip)
  when_round = headroom + 0.25 * span - 12.0
  blend(when_round, when_straight, from.stretch)
}

pub fn hang(hanging: [Favor], homes: [House], slack: Slack) -> List<Strand> {
  // Each string is laid out once, with a bead for each of its favors.
  claim every favor in hanging { result.any(strand => strand.favor == favor) }
  claim every later in 0..result.size {
    every earlier in 0..later { result[earlier].favor != result[later].favor }
  }

  claim every strand in result { strand.beads.size == hanging.count_of(strand.favor) }

  distinct(hanging).map(favor => {
    line = drape(favor, homes, slack.get(favor) else 0.0)
    Strand(favor, line.cord, line.seats(copies(hanging, favor)))
  })
}
