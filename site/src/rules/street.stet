// Who lives on a street, and the favors that they've done for each other.
import json { Json }
import unicode
import ./favor { DatedFavor, Day, Favor, Neighbor, max_neighbors }
import ./names { is_allowed, is_name, likeness, max_name_bytes, single_spaced, tidy_name }
import ./period { Period, every_month_fits, max_beads, max_favors }
import ./refusal { Refusal }
import ./target { Seen }

pub type Times = Int where 1 <= it <= max_beads

// `names` is in the order of the houses.
pub type Street {
  pub readonly names: Map<Neighbor, Text> = Map(),
  pub readonly favors: List<DatedFavor> = [],
}
  claim @favors.size <= max_favors
  claim every_month_fits(@favors)
  // Every bead has two different balconies to hang between.
  claim every favor in @favors {
    favor.helper != favor.helped and @names.has(favor.helper) and @names.has(favor.helped)
  }
  // Every name is tidy, and fits on a house.
  claim every _, name in @names { is_name(name) and single_spaced(name) == name }
  // No two neighbors answer to the same name.
  // allow(slow-guard): there are at most 24 names.
  claim every one, name in @names {
    every other, other_name in @names {
      one == other or unicode.name_key(name) != unicode.name_key(other_name)
    }
  }

pub Street is Json

pub fn Street.new() -> Street { Street {} }

// Everyone keeps their number, and so their color and their place in a tie between loops.
pub fn Street.rebuild(names: Map<Neighbor, Text>, rows: [(DatedFavor, Times)]) -> Street
    fails Refusal {
  claim if succeeds {
    every neighbor: Neighbor { result.names.has(neighbor) == names.has(neighbor) }
  }

  claim if succeeds {
    every neighbor, name in names { result.names.get(neighbor) == single_spaced(name) }
  }

  claim if succeeds {
    every favor: DatedFavor { result.favors.count_of(favor) == times_listed(rows, favor) }
  }

  // A stranger's link can't bring a name that's large enough to stall the page.
  claim if succeeds {
    every _, name in result.names { name.size <= max_name_bytes }
  }

  var built = Street()
  for neighbor, name in names { built.build_house(neighbor, name) }
  for i, (favor, times) in rows {
    invariant every other: DatedFavor {
      built.favors.count_of(other) == times_listed(rows[..i], other)
    }

    built.add(favor, times)
  }

  built
}

// This lets in a name with another's likeness, since an older street's link has to open.
fn Street.build_house(edit self, neighbor: Neighbor, typed: Str) fails Refusal {
  name = tidy_name(typed)
  key = unicode.name_key(name)
  if @names.any((_, own) => unicode.name_key(own) == key) { fail Refusal.name_taken }
  @names[neighbor] = name
}

spec fn times_listed(rows: [(DatedFavor, Times)], favor: DatedFavor) -> Int {
  rows.sum(((listed, times)) => if listed == favor { times } else { 0 })
}

spec fn Street.has_room(self, times: Int, day: Day?) -> Bool {
  @favors.size + times <= max_favors and Period.around(day).count(@favors) + times <= max_beads
}

fn no_room_on(day: Day?) -> Refusal {
  if day is none { :full_undated } else { :full_month }
}

pub fn Street.name(self, neighbor: Neighbor) -> Text {
  @names.get(neighbor) else panic("nobody on the street has this number")
}

fn Street.find(self, name: Str) -> Neighbor? {
  proved require single_spaced(name) == name
  claim if result is some(found) { @is_called(found, name) } else { @is_new(name) }

  key = likeness(name)
  @names.keys().first_where(neighbor => likeness(@name(neighbor)) == key)
}

pub spec fn Street.is_called(self, neighbor: Neighbor, typed: Str) -> Bool {
  @names.get(neighbor) is some(own) and likeness(own) == likeness(single_spaced(typed))
}

spec fn Street.is_new(self, typed: Str) -> Bool {
  every neighbor: Neighbor { not @is_called(neighbor, typed) }
}

pub spec fn Street.has_no_lookalikes(self) -> Bool {
  every one, name in @names {
    every other, other_name in @names { one == other or likeness(name) != likeness(other_name) }
  }
}

// An entry needs two different names, and room for its beads and its newcomers.
pub spec fn Street.accepts(self, helper: Str, helped: Str, times: Times, day: Day?) -> Bool {
  is_allowed(single_spaced(helper))
    and is_allowed(single_spaced(helped))
    and likeness(single_spaced(helper)) != likeness(single_spaced(helped))
    and @has_room(times, day)
    and @names.size + Int(@is_new(helper)) + Int(@is_new(helped)) <= max_neighbors
}

// Anyone who's new to the street gets the next house along.
pub fn Street.record(edit self, helper: Str, helped: Str, times: Times, day: Day? = none) -> Favor
    fails Refusal {
  claim succeeds == (old self).accepts(helper, helped, times, day)
  claim if fails {
    identical(self, old self)
  } else {
    @favors == old @favors + List.filled(times, result.on(day))
  }

  // The favor goes from the first name to the second, and nobody else moves in.
  claim if succeeds { @is_called(result.helper, helper) }
  claim if succeeds { @is_called(result.helped, helped) }
  claim if succeeds {
    every neighbor, _ in @names {
      (old @names).has(neighbor) or neighbor == result.helper or neighbor == result.helped
    }
  }

  claim every neighbor, name in @names { (old @names).has(neighbor) or name.size <= max_name_bytes }

  // Nobody gets a second house, which would hide the loops that they're in.
  claim if (old self).has_no_lookalikes() { @has_no_lookalikes() }

  // Whoever lived here keeps their name and their house.
  claim every neighbor, name in old @names { @names.get(neighbor) == name }
  claim (old @names).keys().is_prefix_of(@names.keys())

  // This works on a copy, so that a refusal leaves nobody moved in.
  var grown = copy self
  favor = Favor { helper: grown.move_in(helper), helped: grown.move_in(helped) }
  if likeness(grown.name(favor.helper)) == likeness(grown.name(favor.helped)) {
    fail Refusal.same_neighbor
  }

  grown.add(favor.on(day), times)
  self = grown
  favor
}

fn Street.move_in(edit self, typed: Str) -> Neighbor fails Refusal {
  spec is_new = (old self).is_new(typed)
  claim succeeds
    == (is_allowed(single_spaced(typed)) and old @names.size + Int(is_new) <= max_neighbors)
  claim if succeeds { @is_called(result, typed) }
  claim if succeeds { @names.size == old @names.size + Int(is_new) }

  claim if (old self).has_no_lookalikes() { @has_no_lookalikes() }

  // A newcomer is spelled as they were typed, and takes the earliest turn that's free.
  claim if succeeds and is_new {
    @names.get(result) == single_spaced(typed)
      and every earlier in 0..result { (old @names).has(earlier) }
  }

  proof count_houses(@names)
  name = tidy_name(typed)
  if @find(name) is some(known) { return known }
  prove every other, own in @names {
    not @is_called(other, name) and likeness(own) != likeness(name)
  }

  prove every _, own in @names { unicode.name_key(own) != unicode.name_key(name) }
  for neighbor in 0..max_neighbors {
    if @names.has(neighbor) { continue }
    @build_house(neighbor, name)
    return neighbor
  }

  fail Refusal.no_house
}

// Hangs beads between two neighbors who already live here.
pub fn Street.add(edit self, favor: DatedFavor, times: Times) fails Refusal {
  spec has_balconies = (old @names).has(favor.helper) and (old @names).has(favor.helped)
  claim succeeds
    == (has_balconies and favor.helper != favor.helped and (old self).has_room(times, favor.day))
  claim @favors == old @favors + List.filled(if succeeds { times } else { 0 }, favor)
  claim identical(@names, old @names)

  if not (@names.has(favor.helper) and @names.has(favor.helped)) { fail Refusal.moved_out }
  if favor.helper == favor.helped { fail Refusal.same_neighbor }
  if @favors.size + times > max_favors { fail Refusal.no_beads }
  if Period.around(favor.day).count(@favors) + times > max_beads { fail no_room_on(favor.day) }
  @favors.grow_by(times, favor)
}

fn Street.latest(self, string: Favor, during: Period) -> DatedFavor? {
  claim if result is some(found) {
    @is_latest(found, string, during)
  } else {
    @is_bare(string, during)
  }

  during.select(@favors).filter(favor => favor.bead() == string).max_by(favor => favor.recency())
}

spec fn is_on(favor: DatedFavor, string: Favor, during: Period) -> Bool {
  favor.bead() == string and during.covers(favor.day)
}

spec fn Street.is_latest(self, found: DatedFavor, string: Favor, during: Period) -> Bool {
  @favors.has(found) and is_on(found, string, during) and every other in @favors {
    not (is_on(other, string, during) and other.is_later_than(found))
  }
}

spec fn Street.is_bare(self, string: Favor, during: Period) -> Bool {
  every favor in @favors { not is_on(favor, string, during) }
}

// Takes the period's latest bead off a string.
pub fn Street.take_back(edit self, string: Favor, during: Period) {
  claim every favor: DatedFavor {
    @favors.count_of(favor)
      == (old @favors).count_of(favor) - Int((old self).is_latest(favor, string, during))
  }

  claim @favors.size == old @favors.size - Int(not (old self).is_bare(string, during))
  claim identical(@names, old @names)

  taken = @latest(string, during) else return
  _ = @favors.remove(@favors.find(taken) else panic("the latest favor isn't on the street"))
}

// Hangs another bead like the period's latest on a string.
pub fn Street.repeat(edit self, string: Favor, during: Period) fails Refusal {
  claim succeeds
    == ((old self).latest(string, during) is some(last) and (old self).has_room(1, last.day))
  claim if fails {
    identical(self, old self)
  } else {
    @favors.last() is some(added)
      and (old self).is_latest(added, string, during)
      and @favors == old @favors + [added]
  }

  claim identical(@names, old @names)

  @add(@latest(string, during) else fail Refusal.gone, 1)
}

pub fn Street.cut_string(edit self, string: Favor, during: Period) {
  claim every favor: DatedFavor {
    @favors.count_of(favor)
      == if is_on(favor, string, during) { 0 } else { (old @favors).count_of(favor) }
  }

  claim identical(@names, old @names)

  @favors.retain(favor => favor.bead() != string or not during.covers(favor.day))
}

// Moves all the favors that are equal to `row` to another day, and returns how many there were.
pub fn Street.redate(edit self, row: DatedFavor, day: Day?) -> Int fails Refusal {
  spec times = (old @favors).count_of(row)
  spec is_same_month = Period.around(day) == Period.around(row.day)
  claim succeeds
    == (times > 0 and (is_same_month or Period.around(day).count(old @favors) + times <= max_beads))
  claim if fails { identical(self, old self) } else { result == times }
  claim if succeeds {
    every i, favor in old @favors {
      @favors[i].day == if favor == row { day } else { favor.day }
    }
  }

  // Changing a date never changes who helped whom, or how often.
  claim @favors.map(favor => favor.bead()) == (old @favors).map(favor => favor.bead())
  claim identical(@names, old @names)

  count = @favors.count(favor => favor == row)
  if count == 0 { fail Refusal.gone }
  moved = @favors.map(favor => if favor == row { row.bead().on(day) } else { favor })
  prove every other: Day? {
    Period.around(other).count(moved)
      == Period.around(other).count(@favors) + count * (
        Int(Period.around(other).covers(day)) - Int(Period.around(other).covers(row.day))
      )
  }

  if not Period.around(day).fits(moved) { fail no_room_on(day) }
  @favors = moved
  count
}

pub fn Street.set_name(edit self, neighbor: Neighbor, typed: Str) fails Refusal {
  spec is_free = every other: Neighbor {
    other == neighbor or not (old self).is_called(other, typed)
  }

  claim succeeds == ((old @names).has(neighbor) and is_allowed(single_spaced(typed)) and is_free)
  claim if fails { identical(self, old self) } else { @names.get(neighbor) == single_spaced(typed) }

  claim if (old self).has_no_lookalikes() { @has_no_lookalikes() }

  // No favor changes, no other name does, and nobody moves in, out or along.
  claim @favors == old @favors
  claim every other: Neighbor {
    other == neighbor or @names.get(other) == (old @names).get(other)
  }

  claim @names.keys() == (old @names).keys()

  if not @names.has(neighbor) { fail Refusal.moved_out }
  name = tidy_name(typed)
  key = likeness(name)
  if @names.any((other, own) => other != neighbor and likeness(own) == key) {
    fail Refusal.name_taken
  }

  @names[neighbor] = name
}

// The favors that they gave and received go with them.
pub fn Street.move_out(edit self, neighbor: Neighbor) {
  claim not @names.has(neighbor)

  // Everyone else keeps their name, their place in the row, and their favors to each other.
  claim every other: Neighbor {
    other == neighbor or @names.get(other) == (old @names).get(other)
  }

  claim @names.keys() == (old @names).keys().filter(other => other != neighbor)
  claim every favor: DatedFavor {
    if favor.helper != neighbor and favor.helped != neighbor {
      @favors.count_of(favor) == (old @favors).count_of(favor)
    }
  }

  @favors.retain(favor => not favor.bead().involves(neighbor))
  remove_house(edit @names, neighbor)
}

// Gives one neighbor's favors to another and takes their house away. Returns how many favors moved.
pub fn Street.merge(edit self, stray: Seen, kept: Seen) -> Int fails Refusal {
  spec gone = stray.neighbor
  spec heir = kept.neighbor
  claim succeeds
    == ((old @names).get(gone) == stray.name
      and (old @names).get(heir) == kept.name
      and gone != heir
      and (old self).is_bare(Favor { helper: gone, helped: heir }, :all_time)
      and (old self).is_bare(Favor { helper: heir, helped: gone }, :all_time))
  claim if fails { identical(self, old self) } else { result == (old self).count_favors(gone) }

  // Each favor keeps its date, and changes hands only where it was the stray's.
  claim if succeeds {
    every i, favor in old @favors {
      @favors[i].day == favor.day
        and @favors[i].helper == (if favor.helper == gone { heir } else { favor.helper })
        and @favors[i].helped == (if favor.helped == gone { heir } else { favor.helped })
    }
  }

  // One house goes, and everyone else keeps their name, their turn and their place in the row.
  claim if succeeds {
    @names.keys() == (old @names).keys().filter(other => other != gone)
  }

  claim every other: Neighbor {
    other == gone or @names.get(other) == (old @names).get(other)
  }

  // No period gains or loses a favor, and no bystander's figures change in any of them.
  claim every during: Period { during.count(@favors) == during.count(old @favors) }
  claim every during: Period {
    every other: Neighbor {
      if other != gone and other != heir {
        @gave(other, during) == (old self).gave(other, during)
          and @received(other, during) == (old self).received(other, during)
      }
    }
  }

  (from, into) = (stray.neighbor, kept.neighbor)
  if not stray.is_still_in(@names, :exact_spelling) { fail Refusal.moved_out }
  if not kept.is_still_in(@names, :exact_spelling) { fail Refusal.moved_out }
  if from == into { fail Refusal.same_house }
  if not @favors_between(from, into).is_empty() { fail Refusal.favors_between }

  moved = @count_favors(from)
  @favors = @favors.map(favor => favor.handed_over(from, into))
  remove_house(edit @names, from)
  moved
}

spec fn Street.gave(self, neighbor: Neighbor, during: Period) -> Int {
  @favors.count(favor => favor.helper == neighbor and during.covers(favor.day))
}

spec fn Street.received(self, neighbor: Neighbor, during: Period) -> Int {
  @favors.count(favor => favor.helped == neighbor and during.covers(favor.day))
}

pub fn Street.count_favors(self, neighbor: Neighbor) -> Int {
  claim result == @gave(neighbor, :all_time) + @received(neighbor, :all_time)

  @favors.count(favor => favor.bead().involves(neighbor))
}

pub fn Street.favors_between(self, one: Neighbor, other: Neighbor) -> List<DatedFavor> {
  @favors.filter(favor => favor.bead().involves(one) and favor.bead().involves(other))
}

fn remove_house(edit names: Map<Neighbor, Text>, neighbor: Neighbor) {
  claim names.keys() == (old names).keys().filter(other => other != neighbor)

  names.retain((other, _) => other != neighbor)
}

// A street is full just when every number is in use.
proof fn count_houses(names: Map<Neighbor, Text>) {
  claim names.size <= max_neighbors
  claim (names.size == max_neighbors) == every neighbor: Neighbor { names.has(neighbor) }

  pigeonhole_in_range(names.keys(), neighbor => neighbor, 0, max_neighbors)
  if every neighbor: Neighbor { names.has(neighbor) } {
    pigeonhole(
      range_list(0, max_neighbors),
      number => number,
      names.keys().map(neighbor => Int(neighbor)),
    )
  }
}
