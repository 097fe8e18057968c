// Which of several equally short loops is taken. Picture someone who reads down the sorted strings
// again and again, and follows a chain whenever its next string comes up.
import ./favor { Favor, Neighbor, is_among, is_loop, leads }

pub spec fn wins_ties(round: [Favor], favors: [Favor]) -> Bool {
  opaque

  begins_earliest(round, favors) and is_first_all_along(round, favors)
}

// A loop can be read from any of its neighbors, so `other` begins with each of them in turn.
pub spec fn begins_earliest(round: [Favor], favors: [Favor]) -> Bool {
  every other: [Favor] {
    if is_loop(other) and is_among(other, favors) and other.size == round.size {
      round[0].helper <= other[0].helper
    }
  }
}

pub spec fn is_first_all_along(chain: [Favor], favors: [Favor]) -> Bool {
  every length in 1..=chain.size { is_first(chain[..length], favors) }
}

// No equally long chain between the same two neighbors is followed to its end sooner.
pub spec fn is_first(chain: [Favor], favors: [Favor]) -> Bool {
  chain.size > 0 and every other: [Favor] {
    if leads(other, chain[0].helper, chain[chain.size - 1].helped)
        and is_among(other, favors)
        and other.size == chain.size {
      not ends_sooner(other, chain)
    }
  }
}

pub spec fn ends_sooner(one: [Favor], other: [Favor]) -> Bool {
  require one.size > 0 and other.size > 0

  readings(one) < readings(other)
    or (readings(one) == readings(other) and is_above(one[one.size - 1], other[other.size - 1]))
}

// A string that isn't below the one before it has to wait for the next reading.
pub spec fn readings(chain: [Favor]) -> Int {
  claim result >= 1

  last = chain.size - 1
  if last < 1 {
    1
  } else {
    readings(chain[..last]) + Int(not is_above(chain[last - 1], chain[last]))
  }
}

pub spec fn is_above(one: Favor, other: Favor) -> Bool {
  one.helper < other.helper or (one.helper == other.helper and one.helped < other.helped)
}

pub spec fn is_in_reading_order(favors: [Favor]) -> Bool {
  every later in 0..favors.size {
    every earlier in 0..later { is_above(favors[earlier], favors[later]) }
  }
}

// How many beads a string has makes no difference to a tie.
pub proof fn only_strings_count(round: [Favor], strings: [Favor], beads: [Favor]) {
  require wins_ties(round, strings) and is_among(beads, strings)
  claim wins_ties(round, beads)

  prove every other: [Favor] {
    if is_among(other, beads) { is_among(other, strings) }
  }
}

// The rule leaves no choice to the code.
pub proof fn a_tie_has_one_winner(one: [Favor], other: [Favor], favors: [Favor]) {
  require is_loop(one) and is_among(one, favors) and wins_ties(one, favors)
  require is_loop(other) and is_among(other, favors) and wins_ties(other, favors)
  require one.size == other.size
  claim one == other

  // Neither begins later than the other.
  prove one[0].helper == other[0].helper

  first_chains_match(one, other, favors, one[0].helper, one[0].helper)
}

proof fn first_chains_match(
  one: [Favor],
  other: [Favor],
  favors: [Favor],
  from: Neighbor,
  to: Neighbor,
) {
  require leads(one, from, to) and is_among(one, favors) and is_first_all_along(one, favors)
  require leads(other, from, to) and is_among(other, favors) and is_first_all_along(other, favors)
  require one.size == other.size
  claim one == other

  last = one.size - 1

  // Neither ends sooner than the other, so they end with the same string.
  prove one[last] == other[last]
  if last > 0 {
    first_chains_match(one[..last], other[..last], favors, from, one[last].helper)
  }
}
