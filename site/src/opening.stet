// Puts another street on show, in place of the present one.
import widgets/dialog
import ./examples { Example }
import ./ledger
import ./motion
import ./rules/street { Street }

// Asks first if that would replace someone's own work. Returns false if they'd rather keep it.
pub fn open(other: Street, question: Str) -> Bool {
  is_own = ledger.street != Street() and not Example.all.any(each => each.street() == ledger.street)
  if is_own {
    detail = "It replaces the street that’s saved in this browser."
    if not await dialog.confirm(
      question,
      detail: detail,
      accept: "Replace it",
      decline: "Keep mine",
    ) {
      return false
    }
  }

  motion.hang_all_at_once()
  ledger.replace_with(other)
  true
}
