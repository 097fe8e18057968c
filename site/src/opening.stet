// Puts another street on show, in place of the present one.
import widgets/dialog
import ./examples { Example }
import ./ledger
import ./motion
import ./rules/street { Street }
import ./words

// Asks first if that would replace someone's own work. Returns false if they'd rather keep it.
pub fn open(other: Street, question: Str) -> Bool {
  while is_own(ledger.street) {
    at_stake = ledger.street.favors.size
    if not await dialog.confirm(
      question,
      detail: words.warning(at_stake),
      accept: "Replace it",
      decline: "Keep mine",
    ) {
      return false
    }

    // Another tab may have hung more while the question was open, and then it's asked again.
    if ledger.street.favors.size <= at_stake { break }
  }

  motion.hang_all_at_once()
  ledger.replace_with(other)
  true
}

fn is_own(saved: Street) -> Bool {
  saved != Street() and not Example.all.any(each => each.street() == saved)
}
