import ../ledger
import ../rules/favor { Neighbor }

// Goes inside a correction that stays open, and draws nothing. It calls `on.gone` as soon as the
// street is replaced or one of these neighbors has left, before a namesake can take their place.
pub view Lookout(neighbors: List<Neighbor>, on.gone) {
  var meant = ledger.target(neighbors)

  task watch {
    run while not @meant.is_on(ledger.street, ledger.times_replaced)

    on.gone()
  }
}
