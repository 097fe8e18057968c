// The neighbors whom a correction is meant for. Their turns alone won't do, since a turn is given
// out again, and nor will their names, since another street may have the same ones.
import ./favor { Neighbor }
import ./street { Seen, Street }

pub type Target { neighbors: List<Seen>, times_replaced: u32 }

pub fn Target.new(neighbors: [Neighbor], on: Street, times_replaced: u32) -> Target {
  Target {
    neighbors: neighbors.map(neighbor => Seen { neighbor, name: on.name(neighbor) }),
    times_replaced,
  }
}

pub fn Target.is_on(self, now: Street, times_replaced: u32) -> Bool {
  times_replaced == @times_replaced
    and @neighbors.all(seen => now.still_has(seen.neighbor, seen.name))
}
