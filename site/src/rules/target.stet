// Whether a correction would still fall on what it was meant for, after another tab's change.
//
// A turn alone doesn't say who a neighbor is, since it's given out again once they've gone. Nor
// does a name, since another street may have the same ones. So they're the same neighbor while they
// have their turn and their name, on a street that hasn't been replaced.
//
// A `Lookout` asks after each change that the tab hears of. `ledger.correct` asks as a correction
// is made, in case there was a save that the tab didn't hear of.
import ./favor { DatedFavor, Favor, Neighbor }
import ./names { likeness }
import ./refusal { Refusal }

// What a correction is about.
pub type Concern =
  | neighbor(Neighbor)     // A renaming, a removal or an open menu.
  | string(Favor)          // "One more", "One fewer" or "Remove them all".
  | row(DatedFavor)        // A new date.
  | merge(List<Neighbor>)  // Either of a merge's neighbors, or both.

fn Concern.neighbors(self) -> List<Neighbor> {
  match self {
    :neighbor(neighbor) => [neighbor]
    :string(favor) => [favor.helper, favor.helped]
    :row(favor) => [favor.helper, favor.helped]
    :merge(neighbors) => neighbors
  }
}

// Ben may become "BEN" and still be the same neighbor, except in a merge, which is a choice between
// spellings.
fn Concern.name_match(self) -> NameMatch {
  if self is :merge(_) { :exact_spelling } else { :likeness }
}

// Why the correction is refused once it has lost its target.
pub fn Concern.refusal(self) -> Refusal {
  match self {
    :neighbor(_) | :merge(_) => :moved_out
    :string(_) | :row(_) => :gone
  }
}

pub type NameMatch = likeness | exact_spelling

// A neighbor as someone saw them.
pub data Seen { neighbor: Neighbor, name: Text }

pub fn Seen.is_still_in(self, names: Map<Neighbor, Text>, matched_by: NameMatch) -> Bool {
  now = names.get(@neighbor) else return false
  match matched_by {
    :likeness => likeness(now) == likeness(@name)
    :exact_spelling => now == @name
  }
}

// A concern, with its neighbors and its street as they were when the correction began.
pub type Target { concern: Concern, neighbors: List<Seen>, times_replaced: u32 }

pub fn Target.new(concern: Concern, names: Map<Neighbor, Text>, times_replaced: u32) -> Target {
  neighbors = concern.neighbors().map(neighbor => Seen { neighbor, name: names[neighbor] })
  Target { concern, neighbors, times_replaced }
}

pub fn Target.has_lost_neighbor(self, names: Map<Neighbor, Text>, times_replaced: u32) -> Bool {
  times_replaced != @times_replaced
    or not @neighbors.all(seen => seen.is_still_in(names, @concern.name_match()))
}

pub fn Target.has_lost_row(self, favors: [DatedFavor]) -> Bool {
  @concern is :row(row) and not favors.has(row)
}
