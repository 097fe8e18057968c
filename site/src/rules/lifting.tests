import random
import ./helpers { Few, among_few, favors }

test "an empty street has no necklaces" { expect lift_all([]).necklaces.is_empty() }

test "a swap is lifted before a triangle that wants the same bead" {
  lifting = lift_all(favors("ab bc ca ba"))
  expect lifting.necklaces.map(each => each.round) == [favors("ab ba")]
  expect lifting.strings == [favors("ab bc ca ba"), favors("bc ca")]
}

test "one string can give beads to several necklaces, and keep some" {
  lifting = lift_all(favors("cd da ab ab ab ab bc bc ca ba"))
  expect lifting.necklaces.map(each => each.round)
    == [favors("ab ba"), favors("ab bc ca"), favors("ab bc cd da")]
  expect lifting.strings[3] == favors("ab")
}

test "a loop that can be gone round three times is one necklace" {
  lifting = lift_all(favors("ab bc ca bc ca ab ca ab bc ab"))
  expect lifting.necklaces.map(each => (each.round, each.laps)) == [(favors("ab bc ca"), 3)]
}

test "the order in which favors are entered doesn't change the necklaces" (
  pairs: List<(Few, Few)>,
) {
  entered = among_few(pairs)
  expect lift_all(entered).necklaces == lift_all(entered.reversed()).necklaces
}

test "a full street with 999 favors is lifted to the end" {
  // Each neighbor helps the next eleven, so there are many triangles and no swaps.
  entered = List.filled_by(999, i => Favor { helper: i % 24, helped: (i + 1 + i / 24 % 11) % 24 })
  lifting = lift_all(entered)
  remaining = lifting.strings[lifting.necklaces.size]
  expect lifting.necklaces[0].round.size == 3
  expect lifting.necklaces.sum(each => each.beads.size) + remaining.size == 999
}

fn first_round(shorthand: Str) -> List<Favor> { lift_all(favors(shorthand)).necklaces[0].round }

test "of two loops through the same first neighbor, the one that closes first is taken" {
  // Both close on the first reading, in which "ba" comes before "ca", and "da" before "ea".
  expect first_round("ac ca ab ba") == favors("ab ba")
  expect first_round("ab be ea ac cd da") == favors("ac cd da")

  // "ba" comes before "cb", so that loop only closes on the second reading.
  expect first_round("ac cb ba ad de ea") == favors("ad de ea")

  // Both close with "fa", and "df" gets to it before "ef" does.
  expect first_round("ab be ef ac cd df fa") == favors("ac cd df fa")
}

// The rest is a slow model of README.md's rules, which shares no code with the search.

// Every way of going on from this chain to its first helper, passing nobody twice.
fn loops_from(chain: [Favor], strings: [Favor]) -> List<List<Favor>> {
  end = chain[chain.size - 1].helped
  if end == chain[0].helper { return [chain] }
  if chain.any(step => step.helper == end) { return [] }
  strings.filter(next => next.helper == end).flat_map(next => loops_from(chain + [next], strings))
}

// For each of a loop's favors, how many strings have been read by the time that it's followed.
fn reading_times(round: [Favor], strings: [Favor]) -> List<Int> {
  var times = List<Int>(), now = 0
  for step in round {
    while strings[now % strings.size] != step { now += 1 }
    times.push(now)
  }

  times
}

fn expect_same_as_model(entered: [Favor]) {
  var beads = Map<Favor, Int>(), expected = List<(List<Favor>, Int)>()
  for done in entered { beads.get_or_insert(done, 0) += 1 }
  loop {
    strings = beads.keys().sorted_by(done => (done.helper, done.helped))
    rounds = strings.flat_map(first => loops_from([first], strings))
    round = rounds.min_by(
      each => (each.size, each[0].helper, reading_times(each, strings).reversed())
    ) else break
    laps = round.filter_map(step => beads.get(step)).min() else panic("a loop is empty")
    for step in round { beads.get_or_insert(step, 0) -= laps }
    beads.retain((_, count) => count > 0)
    expected.push((round, laps))
  }

  lifting = lift_all(entered)
  expect lifting.necklaces.map(each => (each.round, each.laps)) == expected
}

test "every way of stringing four neighbors is lifted as the model says" {
  possible = favors("ab ac ad ba bc bd ca cb cd da db dc")
  for choice in 0..4096 {
    var entered = List<Favor>()
    for i, done in possible {
      if (choice >> i) & 1 == 1 { entered.push(done) }
    }

    expect_same_as_model(entered)
  }
}

test "streets with long loops and many ties are lifted as the model says" (seed: u64) {
  // Help only flows to the next of a few groups, so every loop passes through all of them.
  groups = each(3, 4, 5)
  var rng = random.new(seed)
  var neighbors = List.filled_by(24, i => Neighbor(i))
  var entered = List<Favor>()
  rng.shuffle(edit neighbors)
  for from in 0..10 {
    for to in 0..10 {
      if to % groups != (from + 1) % groups { continue }
      entered.grow_by(rng.below(4), Favor { helper: neighbors[from], helped: neighbors[to] })
    }
  }

  rng.shuffle(edit entered)
  expect_same_as_model(entered)
}
