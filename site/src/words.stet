// The sentences in which the page tells a street's story.
import time { YearMonth }
import ./rules/direction { isolated }
import ./rules/favor { DatedFavor, Day, Favor }
import ./rules/figures { Standing }
import ./rules/lifting { Lifting }
import ./rules/necklace { Necklace }
import ./rules/period { Period, max_beads }
import ./rules/street { Street }

pub fn favors(count: Int) -> Text { count.with_noun("favor", "favors") }

fn month(named: YearMonth) -> Text { "{time.month_names[named.month - 1]} {named.year}" }

pub fn day(named: Day?) -> Text {
  date = named else return "No date"
  "{date.day} {month(date.year_month())}"
}

pub fn title(named: Period) -> Text {
  match named {
    :all_time => "All time"
    :no_date => "No date"
    :months(first, last) if first == last => month(first)
    :months(first, _) if named == Period.year(first.year) => "{first.year}"
    :months(first, last) => "{month(first)} to {month(last)}"
  }
}

// Where a period's favors are found, as in "in March 2026".
pub fn place(named: Period) -> Text {
  heading = title(named)
  if named is not :months(_, _) { return "under “{heading}”" }
  if heading.contains(" to ") { "from {heading}" } else { "in {heading}" }
}

// Where to find these favors. More than three months are given as one stretch.
pub fn whereabouts(sought: [DatedFavor]) -> Text {
  require not sought.is_empty()

  months = Set.of(sought.filter_map(favor => favor.day?.year_month())).keys().sorted()
  var places = months.reversed().map(each => Period.months(each, each))
  if months.size > 3 { places = [:months(months[0], months[months.size - 1])] }
  if Period.no_date.count(sought) > 0 { places.push(:no_date) }

  first = places[0].count(sought).with_noun("favor is", "favors are")
  rest = places[1..].map(each => ", {each.count(sought)} {place(each)}")
  "{first} {place(places[0])}{rest.join("")}."
}

pub fn too_large(named: Period, on: Street) -> Text {
  "{title(named)} has {favors(named.count(on.favors))}, and the picture has room for {max_beads}."
}

pub fn story(told: Necklace, on: Street) -> Text {
  helped = told.round.map(favor => isolated(on.name(favor.helped))).join(", who helped ")
  "{isolated(on.name(told.round[0].helper))} helped {helped}."
}

// How things stand once this many necklaces are up.
pub fn summary(plan: Lifting, lifted: Int) -> Text {
  (total, hanging) = (plan.strings[0].size, plan.strings[lifted].size)
  waiting = (plan.necklaces.size - lifted).with_noun("necklace is", "necklaces are")
  if total == 0 { return "No favors hang here yet. Who helped whom?" }
  if plan.necklaces.is_empty() {
    return "{favors(total)} flowed onward. Nothing has come back around yet."
  }

  if lifted == 0 {
    return "{favors(total)} hang between the balconies. {waiting} hiding among them."
  }

  if hanging == 0 { return "All {total} favors came back around." }

  so_far = "{total - hanging} of {total} favors came back around"
  if lifted < plan.necklaces.size { return "{so_far} so far. {waiting} still hiding." }
  "{so_far}, and {hanging} flowed onward."
}

// What it would cost to replace a street that has this many favors. Share is off while it has none.
pub fn warning(count: Int) -> Text {
  (lost, them) = match count {
    0 => ("its houses and 0 favors", "them")
    1 => (favors(count), "it")
    else => (favors(count), "them")
  }

  when = if count == 0 { "once there’s a favor" } else { "if you use it first" }
  "It replaces the street that’s saved in this browser, so {lost} would go. "
    + "Undo brings {them} back only until a reload. Share keeps a copy, {when}."
}

pub fn times(count: Int) -> Text {
  match count {
    1 => "once"
    2 => "twice"
    else => "{count} times"
  }
}

pub fn deed(done: Favor, on: Street) -> Text {
  "{isolated(on.name(done.helper))} helped {isolated(on.name(done.helped))}"
}

pub fn between(giver: Str, receiver: Str) -> Text {
  "from {isolated(giver)} to {isolated(receiver)}"
}

pub fn redated(to: Day?) -> Text {
  if to is none { "The date is cleared." } else { "The date is now {day(to)}." }
}

// What Undo or Redo did, where `gain` is the change in the street's total.
pub fn restored(done: Str, gain: Int) -> Text {
  if gain == 0 { return "A change was {done}." }
  moved = if gain < 0 { "went" } else { "came back" }
  "A change was {done}. {favors(gain.abs())} {moved}, counting every period."
}

pub fn would_move(stray: Str, count: Int) -> Text {
  "{favors(count)} would move, counting every period, and {isolated(stray)}’s house would go."
}

pub fn merged(stray: Str, kept: Str, count: Int) -> Text {
  "Merged {isolated(stray)} into {isolated(kept)}, and {favors(count)} moved."
}

pub fn changed_meanwhile(name: Str) -> Text {
  "{isolated(name)} has meanwhile been removed, renamed or replaced, so nothing was merged."
}

pub fn signed(number: Int) -> Text {
  if number > 0 { "+{number}" } else if number < 0 { "−{-number}" } else { "0" }
}

pub fn portrait(name: Str, standing: Standing) -> Text {
  returned = standing.gave - standing.gave_hanging
  opening = "{isolated(name)} gave {favors(standing.gave)} and received {standing.received}."
  if returned == 0 { opening } else { "{opening} Of those given, {returned} came back around." }
}
