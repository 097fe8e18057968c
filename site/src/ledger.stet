// The street, which is saved in the browser, and the period of it that this tab shows. Every change
// goes through here, and can be undone.
import storage
import extra/undo { History }
import widgets/toasts
import ./examples { Example }
import ./replacements { replacement_log }
import ./rules/badges { Badge }
import ./rules/favor { DatedFavor, Day, Favor, Neighbor }
import ./rules/favor_list
import ./rules/lifting { lift_all }
import ./rules/period { Period }
import ./rules/period_choice { opening_period, settle }
import ./rules/refusal { Problem, Refusal }
import ./rules/street { Street, Times }
import ./rules/target { Concern, Seen, Target }
import ./words

pub table Step | done: Str {
  undo         | "undone"
  redo         | "redone"
}

// What Undo or Redo brings back.
data Version { street: Street, lineage: Int }

var history = History<Version>.new(max_steps: 200)

// Undoing after another tab has saved would erase that tab's work.
live saved =
  storage.slot("street", Example.lantern_lane.street(), on.outside_change: @history.clear())

live replacements = replacement_log(on.replaced_elsewhere: start_over())

pub live street = @saved.value
var chosen = opening_period(@street)

pub live is_unreadable = @saved.is_unreadable
pub live times_replaced = @replacements.count
pub live period = settle(@chosen, @street)
pub live plan = lift_all(@period.beads(@street.favors))
pub live nameplates = Badge.nameplate.texts(@street.names)
pub live charms = Badge.charm.texts(@street.names)
pub live can_undo = @history.can_undo()
pub live can_redo = @history.can_redo()

// A tab that's frozen, or in the back/forward cache, doesn't hear other tabs' saves.
task catch_up {
  loop {
    await Window.wait_for(["visibilitychange", "pageshow"])
    read_again()
  }
}

fn read_again() {
  @saved.read_again()
  @replacements.read_again()
}

// A period that was outgrown doesn't come back by itself, as after an Undo.
task move_on {
  restart on @period

  if @period == @chosen { return }
  toasts.show("{words.too_large(@chosen, @street)} This is {words.title(@period)}.")
  @chosen = @period
}

pub fn show(wanted: Period) fails Problem {
  if not wanted.fits(@street.favors) { fail Problem { message: words.too_large(wanted, @street) } }
  @chosen = wanted
}

fn start_over() { @chosen = opening_period(@street) }

pub fn record(helper: Str, helped: Str, times: Times, day: Day?) -> Favor {
  change(it => it.record(helper, helped, times, day: day))
}

// Returns the list's favors. If it has a bad line, none of them are added.
pub fn record_list(list: Str) -> List<DatedFavor> {
  change(it => {
    before = it.favors.size
    it = favor_list.add_to(copy it, list)
    it.favors[before..].list()
  })
}

pub fn replace_with(other: Street) {
  change(it => it = other)
  @replacements.record()
  start_over()
}

pub fn add_one(done: Favor, during: Period) {
  correct(:string(done), it => it.repeat(done, during))
}

pub fn take_back(done: Favor, during: Period) {
  correct(:string(done), it => it.take_back(done, during))
}

pub fn cut_string(done: Favor, during: Period) {
  correct(:string(done), it => it.cut_string(done, during))
}

// Returns how many favors went with them, from every period.
pub fn move_out(neighbor: Neighbor) -> Int {
  correct(:neighbor(neighbor), it => {
    before = it.favors.size
    it.move_out(neighbor)
    before - it.favors.size
  })
}

pub fn rename(neighbor: Neighbor, name: Str) {
  correct(:neighbor(neighbor), it => it.set_name(neighbor, name))
}

// Returns how many favors moved, from every period.
pub fn merge(stray: Seen, kept: Seen) -> Int {
  correct(:merge([stray.neighbor, kept.neighbor]), it => it.merge(stray, kept))
}

// Returns the row's favors as they now are.
pub fn redate(row: DatedFavor, day: Day?) -> List<DatedFavor> {
  correct(:row(row), it => List.filled(it.redate(row, day), row.bead().on(day)))
}

// What a correction is meant for, as this tab now shows it.
pub fn target(concern: Concern) -> Target { Target(concern, @street.names, @times_replaced) }

// A change that's refused if a save that this tab hasn't heard of has taken a neighbor from it. The
// street itself refuses one whose row has gone.
fn correct<R: Owned>(concern: Concern, make_change: pure fn(edit Street) -> R fails Refusal) -> R
    fails Refusal {
  meant = target(concern)
  read_again()
  count = @times_replaced
  change(it => {
    if meant.has_lost_neighbor(it.names, count) { fail concern.refusal() }
    make_change(edit it)
  })
}

fn change<R: Owned, E>(make_change: pure fn(edit Street) -> R fails E) -> R fails E {
  (before, outcome) = @saved.change(it => (copy it, make_change(edit it)))

  // `!=` doesn't see the order of the houses.
  if before != @street or before.names.keys() != @street.names.keys() {
    @history.record(Version { street: before, lineage: @replacements.lineage })
  }

  outcome
}

pub fn take_step(step: Step) {
  // This writes over whatever is saved, so it first looks for a save that it hasn't heard of.
  @saved.read_again()
  var version = Version { street: @street, lineage: @replacements.lineage }
  has_moved = match step {
    :undo => @history.undo(edit version)
    :redo => @history.redo(edit version)
  }

  if not has_moved { return }

  // The period on show may hide all that this does, so it always says so.
  toasts.show(words.restored(step.done, version.street.favors.size - @street.favors.size))
  @replacements.return_to(version.lineage)
  @saved.set(version.street)
}
