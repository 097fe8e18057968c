// The one neighbor or necklace that has been picked out, while the rest of the picture dims.
import ./ledger
import ./motion
import ./rules/favor { Favor, Neighbor }

// A necklace is known by its place in the order of lifting.
pub type Subject = everyone | neighbor(Neighbor) | necklace(Size)

var picked = Subject.everyone

pub live subject: Subject = match @picked {
  :neighbor(who) if not ledger.street.names.has(who) => :everyone
  :necklace(index) if index >= ledger.plan.necklaces.size => :everyone
  else => @picked
}

// After a change, or in another period, the same number may stand for another necklace or neighbor.
task forget_on_change {
  restart on ledger.street, ledger.period

  clear()
}

pub fn toggle(chosen: Subject) {
  @picked = if @picked == chosen { :everyone } else { chosen }
}

pub fn clear() { @picked = :everyone }

pub fn bring_into_view(chosen: Subject) {
  @picked = chosen
  Window.scroll_into_view("picture")
}

pub fn lights_house(owner: Neighbor) -> Bool {
  match @subject {
    :everyone => true
    :neighbor(who) => who == owner
      or ledger.plan.strings[0].any(each => each.involves(who) and each.involves(owner))
    :necklace(index) => ledger.plan.necklaces[index].round.any(each => each.helper == owner)
  }
}

// A necklace that isn't up yet is shown by lighting the strings that it will come from.
pub fn lights_string(done: Favor) -> Bool {
  match @subject {
    :everyone => true
    :neighbor(who) => done.involves(who)
    :necklace(index) => index >= motion.lifted and ledger.plan.necklaces[index].round.has(done)
  }
}

pub fn lights_necklace(index: Size) -> Bool {
  match @subject {
    :everyone => true
    :neighbor(who) => ledger.plan.necklaces[index].round.any(each => each.helper == who)
    :necklace(chosen) => chosen == index
  }
}
