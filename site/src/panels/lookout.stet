import ../ledger
import ../rules/target { Concern }

// Goes inside a correction that stays open, and draws nothing. It calls `on.gone` at each loss, as
// soon as that happens, so a namesake or a row that looks the same can't take the place of the old.
pub view Lookout(concern: Concern, on.gone) {
  var meant = ledger.target(concern)

  task watch_neighbors {
    run while @meant.has_lost_neighbor(ledger.street.names, ledger.times_replaced)

    on.gone()
  }

  task watch_row {
    run while @meant.has_lost_row(ledger.street.favors)

    on.gone()
  }
}
