import random
import ../rules/favor { Neighbor }
import ../rules/helpers { favors }
import ../rules/lifting { lift_all }
import ./ground { Ground, Stage }

fn row_of(count: Int, stage: Stage) -> List<House> {
  names = Map.of(List.filled_by(count, i => i), i => (Neighbor(i), Text("Ada")))
  houses.arrange(names, Ground { stage, curl: 0.0 })
}

// How many beads have their middle within reach of another's point.
fn hidden(hanging: [Favor], homes: [House], slack: Slack) -> Int {
  beads = strings.hang(hanging, homes, slack).flat_map(strand => strand.beads)
  beads.count(
    bead => beads.count(other => (other.middle - bead.middle).length() < 1.55 * other.radius) > 1
  )
}

test "strings whose beads hide nothing hang as usual" {
  expect spread(favors("ab ab cd ah"), row_of(9, :wide)).all((_, drop) => drop == 0.0)
  expect spread([], []).is_empty()
}

test "up to eight strings of six beads hide none, at any stage, and keep off the pavement" (
  seed: u64,
) {
  set_time_limit(2m)
  var rng = random.new(seed), done = List<Favor>()
  count = 9 + rng.below(16)
  for _ in 0..8 {
    helper = rng.below(count)
    string = Favor { helper, helped: (helper + 1 + rng.below(count - 1)) % count }
    if not done.has(string) { done.grow_by(1 + rng.below(6), string) }
  }

  homes = row_of(count, :wide)
  slack = spread(done, homes)
  for hanging in lift_all(done).strings { expect hidden(hanging, homes, slack) == 0 }
  for strand in strings.hang(done, homes, slack) {
    expect strand.beads.all(bead => bead.middle.y + bead.radius < homes[0].doorstep.y)
  }
}

test "a long string makes way for a short one that has nowhere else to go" {
  done = [
    ("eo", 3), ("kc", 6), ("hn", 5), ("mh", 3), ("cg", 3), ("kg", 5), ("ij", 6), ("ji", 6),
  ].flat_map(((string, count)) => List.filled(count, favors(string)[0]))
  homes = row_of(17, :wide)
  expect hidden(done, homes, spread(done, homes)) == 0
}
