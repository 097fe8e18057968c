// The figures that the page shows, once a number of necklaces have been lifted.
import fields
import ./favor { DatedFavor, Favor, Neighbor, balance }
import ./lifting { Lifting }
import ./necklace { copies }

// What became of the favors that one neighbor did for another.
pub data Tally { times: Int, in_necklaces: Int, hanging: Int }
pub Tally is fields.Fields

pub data Standing { gave: Int, received: Int, gave_hanging: Int, received_hanging: Int }
pub Standing is fields.Fields

pub fn tally(plan: Lifting, lifted: Int, done: Favor) -> Tally {
  require 0 <= lifted <= plan.necklaces.size
  claim result.times == plan.strings[0].count_of(done)
  claim result.hanging == plan.strings[lifted].count_of(done)
  claim result.in_necklaces
    == plan.necklaces[..lifted].sum(each => if each.round.has(done) { each.laps } else { 0 })
  claim result.in_necklaces + result.hanging == result.times

  Tally {
    times: copies(plan.strings[0], done),
    in_necklaces: plan.necklaces[..lifted].sum(each => copies(each.beads, done)),
    hanging: copies(plan.strings[lifted], done),
  }
}

pub fn standing(plan: Lifting, lifted: Int, neighbor: Neighbor) -> Standing {
  require 0 <= lifted <= plan.necklaces.size
  claim result.gave == plan.strings[0].map(each => each.helper).count_of(neighbor)
  claim result.received == plan.strings[0].map(each => each.helped).count_of(neighbor)
  claim result.gave_hanging == plan.strings[lifted].map(each => each.helper).count_of(neighbor)
  claim result.received_hanging == plan.strings[lifted].map(each => each.helped).count_of(neighbor)
  claim result.gave - result.received == result.gave_hanging - result.received_hanging

  (all, hanging) = (plan.strings[0], plan.strings[lifted])
  Standing {
    gave: all.count(each => each.helper == neighbor),
    received: all.count(each => each.helped == neighbor),
    gave_hanging: hanging.count(each => each.helper == neighbor),
    received_hanging: hanging.count(each => each.helped == neighbor),
  }
}

// Given minus received, whatever the period.
pub fn all_time_balance(favors: [DatedFavor], neighbor: Neighbor) -> Int {
  claim result
    == favors.count(each => each.helper == neighbor) - favors.count(each => each.helped == neighbor)

  balance(favors.map(each => each.bead()), neighbor)
}

// Settling up a group's debts usually reroutes them. Lifting must never show help that wasn't
// given.
pub proof fn no_favor_is_made_up(plan: Lifting, lifted: Int, done: Favor) {
  require 0 <= lifted <= plan.necklaces.size
  claim copies(plan.strings[lifted], done) <= copies(plan.strings[0], done)
}
