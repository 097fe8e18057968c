// One necklace, and what lifting it does to the strings.
import ./favor { Favor, Neighbor, balance, is_among, is_loop, leads }

// `round` goes once round the loop. `beads` has that many favors for each of the `laps`.
pub type Necklace {
  pub readonly round: List<Favor>,
  pub readonly laps: Int,
  pub readonly beads: List<Favor>,
}
  claim is_loop(@round) and visits_each_once(@round)
  claim @laps >= 1
  claim every favor: Favor {
    copies(@beads, favor) == (if @round.has(favor) { @laps } else { 0 })
  }
  // Everyone gets back from a necklace just what they put into it.
  claim every neighbor: Neighbor { balance(@beads, neighbor) == 0 }

pub fn copies(favors: [Favor], favor: Favor) -> Int {
  claim result == favors.count_of(favor)

  favors.count(other => other == favor)
}

pub spec fn visits_each_once(round: [Favor]) -> Bool {
  every later in 0..round.size {
    every earlier in 0..later { round[earlier].helper != round[later].helper }
  }
}

// Takes a bead from each string of the loop, lap after lap, until one of them is bare.
pub fn lift(round: [Favor], edit hanging: List<Favor>) -> Necklace {
  proved require is_loop(round) and visits_each_once(round) and is_among(round, hanging)
  claim result.round == round
  claim every favor: Favor {
    copies(hanging, favor) + copies(result.beads, favor) == copies(old hanging, favor)
  }

  claim every neighbor: Neighbor { balance(hanging, neighbor) == balance(old hanging, neighbor) }
  claim not is_among(round, hanging)
  claim hanging.size < old hanging.size

  prove every favor: Favor { copies(round, favor) == Int(round.has(favor)) }
  var beads = List<Favor>(), laps = 0
  while round.all(favor => hanging.has(favor)) {
    decreases hanging.size
    invariant hanging.size + laps <= old hanging.size
    invariant laps >= 1 or (laps == 0 and is_among(round, hanging))

    // A lap only moves beads from the strings to the necklace.
    invariant every favor: Favor {
      copies(hanging, favor) + copies(beads, favor) == copies(old hanging, favor)
    }

    invariant every neighbor: Neighbor {
      balance(beads, neighbor) == 0 and balance(hanging, neighbor) == balance(old hanging, neighbor)
    }

    prove every neighbor: Neighbor { balance(round, neighbor) == 0 } by {
      chain_passes_help_on(round, round[0].helper, round[0].helper, neighbor)
    }

    take_one_of_each(round, edit hanging)
    beads.extend(round)
    laps += 1
  }

  Necklace { round, laps, beads }
}

fn take_one_of_each(round: [Favor], edit hanging: List<Favor>) {
  proved require visits_each_once(round) and is_among(round, hanging)
  claim every favor: Favor {
    copies(hanging, favor) == copies(old hanging, favor) - Int(round.has(favor))
  }

  claim every neighbor: Neighbor {
    balance(hanging, neighbor) == balance(old hanging, neighbor) - balance(round, neighbor)
  }

  claim hanging.size == old hanging.size - round.size

  for i, taken in round {
    invariant every favor: Favor {
      copies(hanging, favor) == copies(old hanging, favor) - Int(round[..i].has(favor))
    }

    invariant every neighbor: Neighbor {
      balance(hanging, neighbor) == balance(old hanging, neighbor) - balance(round[..i], neighbor)
    }

    _ = hanging.remove(hanging.find(taken) else panic("a loop's favor isn't on its string"))
  }
}

// A chain leaves its first neighbor one up and its last one down, and everyone between them even.
proof fn chain_passes_help_on(chain: [Favor], from: Neighbor, to: Neighbor, neighbor: Neighbor) {
  require leads(chain, from, to)
  claim balance(chain, neighbor) == Int(neighbor == from) - Int(neighbor == to)

  last = chain.size - 1
  if last > 0 {
    chain_passes_help_on(chain[..last], from, chain[last].helper, neighbor)
  }
}
