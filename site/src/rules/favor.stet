// What a favor is, and what it means for favors to come full circle.
import fields
import json { Json }
import time

// The picture has room for this many houses, and a color for each.
pub const max_neighbors = 24

// A neighbor keeps the same number for as long as they live on the street.
pub type Neighbor = Int where 0 <= it < max_neighbors

// One good turn. Someone who helped three times has done three equal favors.
pub data Favor { helper: Neighbor, helped: Neighbor }
pub Favor is Ordered
pub Favor is fields.Fields

pub fn Favor.involves(self, neighbor: Neighbor) -> Bool {
  @helper == neighbor or @helped == neighbor
}

// A day of the calendar, which no time zone can move.
pub type Day = time.Date where 2000 <= it.year <= 2099

// A favor as the street keeps it.
pub data DatedFavor { day: Day? = none, helper: Neighbor, helped: Neighbor }
pub DatedFavor is Json

pub fn Favor.on(self, day: Day?) -> DatedFavor {
  DatedFavor { day, helper: @helper, helped: @helped }
}

// Strings and necklaces are made of these, so no date can affect them.
pub fn DatedFavor.bead(self) -> Favor { Favor { helper: @helper, helped: @helped } }

// The same favor, with one neighbor in another's place.
pub fn DatedFavor.handed_over(self, from: Neighbor, to: Neighbor) -> DatedFavor {
  DatedFavor {
    day: @day,
    helper: if @helper == from { to } else { @helper },
    helped: if @helped == from { to } else { @helped },
  }
}

// A number to sort by, such as 20260314.
pub fn DatedFavor.recency(self) -> Int {
  day = @day else return 0
  day.year * 10_000 + day.month * 100 + day.day
}

// Undated counts as earliest.
pub spec fn DatedFavor.is_later_than(self, other: DatedFavor) -> Bool {
  own = @day else return false
  theirs = other.day else return true
  (own.year, own.month, own.day) > (theirs.year, theirs.month, theirs.day)
}

// Favors given, minus favors received.
pub fn balance(favors: [Favor], neighbor: Neighbor) -> Int {
  favors.count(favor => favor.helper == neighbor) - favors.count(favor => favor.helped == neighbor)
}

// Whoever is helped by one favor is the helper in the next.
pub spec fn is_chain(chain: [Favor]) -> Bool {
  every i in 1..chain.size { chain[i - 1].helped == chain[i].helper }
}

pub spec fn leads(chain: [Favor], from: Neighbor, to: Neighbor) -> Bool {
  chain.size > 0
    and is_chain(chain)
    and chain[0].helper == from
    and chain[chain.size - 1].helped == to
}

// A loop is a chain that ends with the neighbor who began it.
pub spec fn is_loop(chain: [Favor]) -> Bool {
  chain.size > 0 and leads(chain, chain[0].helper, chain[0].helper)
}

pub spec fn is_among(chain: [Favor], favors: [Favor]) -> Bool {
  every favor in chain { favors.has(favor) }
}
