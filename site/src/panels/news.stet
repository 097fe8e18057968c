import widgets/toasts
import ../ledger
import ../rules/favor { DatedFavor }
import ../words

// Reports favors that were just entered or dated, and where to find any that aren't on show.
pub fn announce(what_happened: Str, favors: [DatedFavor]) {
  elsewhere = favors.filter(favor => not ledger.period.covers(favor.day))
  if elsewhere.is_empty() {
    toasts.show(what_happened, kind: :success)
  } else {
    toasts.show("{what_happened} {words.whereabouts(elsewhere)}", kind: :success, duration: 10s)
  }
}
