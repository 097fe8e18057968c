// Lifts a whole street's necklaces, shortest first. The claims on Lifting are the brief's rules.
import ./favor { Favor, Neighbor, balance, is_among, is_loop }
import ./loops { shortest_loop }
import ./necklace { Necklace, copies, visits_each_once }
import ./ties { is_in_reading_order, wins_ties }

// `strings[n]` has the beads that still hang between the balconies once n necklaces are up.
pub type Lifting { pub readonly necklaces: List<Necklace>, pub readonly strings: List<List<Favor>> }
  claim @strings.size == @necklaces.size + 1
  // At every stage, each favor is exactly one bead, either in a necklace or on a string.
  claim every n in 0..@strings.size { has_every_bead(@strings[0], @necklaces[..n], @strings[n]) }
  // Each necklace follows real favors, and no shorter loop was there to be taken.
  claim every n in 0..@necklaces.size { is_shortest(@necklaces[n].round, @strings[n]) }
  claim every n in 0..@necklaces.size { wins_ties(@necklaces[n].round, @strings[n]) }
  // A necklace goes round as many times as it can, so it leaves one of its strings bare.
  claim every n in 0..@necklaces.size { not is_among(@necklaces[n].round, @strings[n + 1]) }
  // Lifting never changes anyone's favors given minus favors received.
  claim every n in 0..@strings.size { has_same_balances(@strings[0], @strings[n]) }

pub fn lift_all(favors: [Favor]) -> Lifting {
  claim result.strings[0] == favors
  claim has_no_loop(result.strings[result.necklaces.size])
  claim terminates
  claim never panics

  var lifting = Lifting { necklaces: [], strings: [favors] }
  loop {
    decreases lifting.strings[lifting.necklaces.size].size

    if not lifting.lift_next() { return lifting }
  }
}

// No loop comes up twice, from whichever neighbor it's read, and none waits behind a longer one.
pub proof fn later_necklaces_are_new_and_no_shorter(plan: Lifting, earlier: Int, later: Int) {
  require 0 <= earlier < later < plan.necklaces.size
  claim not is_among(plan.necklaces[earlier].round, plan.necklaces[later].round)
  claim plan.necklaces[earlier].round.size <= plan.necklaces[later].round.size

  no_bead_comes_back(plan, earlier + 1, later)
  prove is_among(plan.necklaces[later].round, plan.strings[earlier + 1])
  prove is_among(plan.necklaces[later].round, plan.strings[earlier])
}

proof fn no_bead_comes_back(plan: Lifting, earlier: Int, later: Int) {
  require 0 <= earlier <= later <= plan.necklaces.size
  claim is_among(plan.strings[later], plan.strings[earlier])
}

// Returns false if there's no loop left.
fn Lifting.lift_next(edit self) -> Bool {
  claim @strings[0] == old @strings[0]
  claim result or has_no_loop(@strings[@necklaces.size])
  claim if result {
    @strings[@necklaces.size].size < old @strings[@necklaces.size].size
  }

  var hanging = @strings[@necklaces.size]
  round = shortest_loop(distinct(hanging)) else return false
  proof ties.only_strings_count(round, distinct(hanging), hanging)
  proof shortest_has_no_detour(round, hanging)
  @necklaces.push(necklace.lift(round, edit hanging))
  @strings.push(hanging)
  true
}

// One favor for each string. They're sorted, so that ties don't depend on what was entered first.
pub fn distinct(favors: [Favor]) -> List<Favor> {
  claim every favor: Favor { result.has(favor) == favors.has(favor) }
  claim is_in_reading_order(result)

  Set.of(favors).keys().sorted()
}

spec fn has_every_bead(favors: [Favor], lifted: [Necklace], hanging: [Favor]) -> Bool {
  every favor: Favor {
    lifted.sum(each => copies(each.beads, favor)) + copies(hanging, favor) == copies(favors, favor)
  }
}

spec fn is_shortest(round: [Favor], hanging: [Favor]) -> Bool {
  is_among(round, hanging) and every other: [Favor] {
    if is_loop(other) and is_among(other, hanging) { round.size <= other.size }
  }
}

spec fn has_same_balances(before: [Favor], after: [Favor]) -> Bool {
  every neighbor: Neighbor { balance(after, neighbor) == balance(before, neighbor) }
}

spec fn has_no_loop(hanging: [Favor]) -> Bool {
  every chain: [Favor] { not (is_loop(chain) and is_among(chain, hanging)) }
}

// A loop that came to someone twice would have a shorter one between the two visits.
proof fn shortest_has_no_detour(round: [Favor], hanging: [Favor]) {
  require is_loop(round) and is_shortest(round, hanging)
  claim visits_each_once(round)

  prove every later in 0..round.size {
    every earlier in 0..later {
      is_among(round[earlier..later], hanging)
        and is_loop(round[earlier..later]) == (round[earlier].helper == round[later].helper)
    }
  }
}
