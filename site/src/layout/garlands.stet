// The shape of a necklace, as it rises from the street and once it's in the sky.
import math { pi }
import ../rules/favor { Favor, Neighbor }
import ../rules/necklace { Necklace, copies }
import ./houses { House }
import ./point { Point }
import ./sky { Hoop }
import ./strings { Line, Slack, Strand }
import ./thread { Thread }

// A charm marks where a neighbor received one strand, and passed on the next.
pub data Charm { key neighbor: Neighbor, middle: Point, radius: F64 }

pub data Garland { strands: List<Strand> = [], charms: List<Charm> = [] }

// A necklace on its way up, and what it leaves on the strings that it came from.
pub data Flight { garland: Garland = Garland {}, left_behind: List<Strand> = [] }

// The favors go clockwise from the top.
pub fn aloft(necklace: Necklace, hoop: Hoop) -> Garland {
  claim result.shows(necklace.round, necklace.laps)

  var garland = Garland {}
  for i, favor in necklace.round {
    line = arc(necklace, i, hoop, 0.0)
    garland.add(Strand(favor, line.cord, line.seats(necklace.laps)), charm_radius(necklace, hoop))
  }

  garland
}

// `height` goes from 0, where the beads are still on their strings, to 1, where they're on a hoop
// that has turned by `spin`.
pub fn rise(
  necklace: Necklace,
  hanging: [Favor],
  homes: [House],
  slack: Slack,
  hoop: Hoop,
  spin: F64,
  height: F64,
) -> Flight {
  claim result.garland.shows(necklace.round, necklace.laps)
  claim every favor: Favor {
    beads_for(favor, result.left_behind)
      == if necklace.round.has(favor) { hanging.count_of(favor) - necklace.laps } else { 0 }
  }

  var flight = Flight {}
  for i, favor in necklace.round {
    invariant every other: Favor {
      beads_for(other, flight.left_behind)
        == if necklace.round[..i].has(other) { hanging.count_of(other) - necklace.laps } else { 0 }
    }

    (low, high) =
      (strings.drape(favor, homes, slack.get(favor) else 0.0), arc(necklace, i, hoop, spin))
    before = low.seats(copies(hanging, favor))
    staying = before.size - necklace.laps

    leaving = thread.slide(before[staying..], high.seats(necklace.laps), height)
    strand = Strand(favor, low.cord.toward(high.cord, height), leaving)
    flight.garland.add(strand, charm_radius(necklace, hoop) * height.sqrt())

    if staying == 0 { continue }
    closing_up = thread.slide(before[..staying], low.seats(staying), height)
    flight.left_behind.push(Strand(favor, low.cord, closing_up))
  }

  flight
}

// It has a strand for each favor of the round, in order, with a bead for each lap.
spec fn Garland.shows(self, round: [Favor], laps: Int) -> Bool {
  @strands.size == round.size
    and every i, strand in @strands { strand.favor == round[i] and strand.beads.size == laps }
}

spec fn beads_for(favor: Favor, strands: [Strand]) -> Int {
  strands.sum(strand => if strand.favor == favor { strand.beads.size } else { 0 })
}

fn Garland.add(edit self, take strand: Strand, radius: F64) {
  @charms.push(Charm { neighbor: strand.favor.helper, middle: strand.cord.points[0], radius })
  @strands.push(strand)
}

fn arc(necklace: Necklace, index: Int, hoop: Hoop, spin: F64) -> Line {
  sweep = 2.0 * pi / F64(necklace.round.size)
  Line {
    cord: Thread.along(
      t => hoop.center + Point.upward(spin + sweep * (F64(index) + t)) * hoop.radius
    ),
    bead_radius: min(hoop.radius * 0.13, 10.0),
    clearance: charm_radius(necklace, hoop) * 1.2,
  }
}

fn charm_radius(necklace: Necklace, hoop: Hoop) -> F64 {
  hoop.radius * min(0.21, 1.5 / F64(necklace.round.size))
}
