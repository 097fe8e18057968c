// Follows when the street is replaced by another, as opposed to changed, since a save doesn't say
// which it was.
import storage

// `on.replaced_elsewhere` is called when another tab replaces the street. Its Undo or Redo of a
// replacement doesn't call it.
pub helper replacement_log(on.replaced_elsewhere) {
  // Two versions in this tab's history have the same lineage unless the street was replaced between
  // them.
  pub var lineage = 0

  // All tabs share these two counts. They're apart so that only the first calls the handler.
  live made = storage.slot(
    "replacements",
    u32(0),
    shows_notice: false,
    on.outside_change: on.replaced_elsewhere(),
  )

  live reversed = storage.slot("reversals", u32(0), shows_notice: false)

  // Every replacement by any tab, and every Undo or Redo of one.
  pub live count = @made.value +% @reversed.value

  pub fn record() {
    @lineage += 1
    @made.change(times => times = times +% 1)
  }

  // Undo or Redo has brought back a version that has this lineage.
  pub fn return_to(lineage: Int) {
    if lineage != @lineage { @reversed.change(times => times = times +% 1) }
    @lineage = lineage
  }

  pub fn read_again() {
    @made.read_again()
    @reversed.read_again()
  }
}
