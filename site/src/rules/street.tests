import ./helpers { When, dated, day, favors, in_order, month, months, undated }
import ./link

fn three_neighbors() -> Street {
  var street = Street()
  _ = street.record("Ada", "Ben", 2)
  _ = street.record("Ben", "Cleo", 1)
  _ = street.record("Cleo", "Ada", 1)
  street
}

test "a street that already has two names that look alike still opens, and can be shared" {
  pair = each(["Ben", "Ben\u{200e}"], ["O'Neil", "O’Neil"], ["OʼNeil", "O‘Neil"])
  var street = saved_with(pair) else panic("the save was refused")
  expect link.read_street(link.write(street)) == street
  street.set_name(1, "Benny")
}

test "a street holds 24 neighbors and 999 undated favors" {
  var street = Street()
  for i in 1..24 { _ = street.record("Ada", "No. {i}", 1) }
  expect street.record("Ada", "Zed", 1) fails Refusal.no_house
  _ = street.record("No. 1", "Ada", 999 - 23)
  expect street.record("No. 2", "Ada", 1) fails Refusal.full_undated
}

test "a month holds 999 favors, whichever its days, and a street 5,000" {
  var street = Street()
  _ = street.record("Ada", "Ben", 998, day: day("2026-03-01"))
  _ = street.record("Ben", "Ada", 1, day: day("2026-03-31"))
  expect street.record("Ada", "Zed", 1, day: day("2026-03-14")) fails Refusal.full_month
  for date in ["2025-03-14", "2026-02-28", "2026-04-01", "2027-03-14"] {
    _ = street.record("Ada", "Ben", 999, day: day(date))
  }

  _ = street.record("Ada", "Ben", 5)
  expect street.record(
    "Ada",
    "Zed",
    1,
    day: each(none, some(day("2026-05-01"))),
  ) fails Refusal.no_beads
  expect street.favors.size == 5000 and street.names.size == 2
  expect street.redate(undated("ab")[0], day("2026-05-01")) == 5
  expect link.read_street(link.write(street))?.favors.size == 5000
  expect json.decode<Street>(json.encode(street)) == street
}

test "a saved street is refused if a month, or No date, is too full to show" {
  (count, ending) = (each(999, 1000), each("}", `,"day":"2026-03-14"}`))
  kept = List.filled(count, `{"helper":0,"helped":1` + ending).join(",")
  read = json.try_decode<Street>(`{"names":[[0,"A"],[1,"B"]],"favors":[` + kept + "]}")
  expect (read is none) == (count == 1000)
}

test "a saved street is refused if it has over 5,000 favors" {
  count = each(5000, 5001)
  kept = List.filled_by(count, i => `{"helper":0,"helped":1,"day":"` + "{2000 + i % 9}-03-14\"}")
  read = json.try_decode<Street>(`{"names":[[0,"A"],[1,"B"]],"favors":[` + kept.join(",") + "]}")
  expect (read is none) == (count == 5001)
}

test "a bead can be taken back, or its whole string cut" {
  var fewer = three_neighbors(), cut = three_neighbors()
  fewer.take_back(favors("ab")[0], :all_time)
  cut.cut_string(favors("ab")[0], :all_time)
  expect fewer.favors == undated("ab bc ca")
  expect cut.favors == undated("bc ca")
}

test "a correction goes by the string's latest favor in the period, whatever was entered last" {
  var street = Street()
  for when in [When.first_of_march, :first_of_april, :last_of_march, :no_date] {
    _ = street.record("Ada", "Ben", 1, day: when.day())
  }

  string = favors("ab")[0]
  street.repeat(string, month("2026-03"))
  expect street.favors.map(written) == ["2026-03-01", "2026-04-01", "2026-03-31", "", "2026-03-31"]
  street.take_back(string, :all_time)
  expect street.favors.map(written) == ["2026-03-01", "2026-03-31", "", "2026-03-31"]
  street.cut_string(string, month("2026-03"))
  expect street.favors == undated("ab")
}

test "a neighbor can be renamed, but not to another's name" {
  var street = three_neighbors()
  expect street.set_name(1, "ADA") fails Refusal.name_taken
  street.set_name(1, "BEN")
  expect street.names.values() == ["Ada", "BEN", "Cleo"]
}

test "renaming a number that nobody has makes no house" {
  var street = three_neighbors()
  expect street.set_name(3, "Dev") fails Refusal.moved_out
  expect street == three_neighbors()
}

test "a favor from or to a number that nobody has is refused for want of that neighbor" {
  var street = three_neighbors()
  expect street.add(undated(each("ad", "da"))[0], 1) fails Refusal.moved_out
  expect street == three_neighbors()
}

test "a newcomer gets the last house, and none of the favors of someone who left" {
  var street = three_neighbors()
  street.move_out(0)
  _ = street.record("Dev", "Cleo", 1)
  expect street.favors == undated("bc ac")
  expect json.decode<Street>(json.encode(street)).names.values() == ["Ben", "Cleo", "Dev"]
}

fn seen(street: Street, neighbor: Neighbor) -> Seen {
  Seen { neighbor, name: street.name(neighbor) }
}

test "a merge hands over the favors given and received, with their dates, and frees a turn" {
  var street = Street()
  _ = street.record("Cloe", "Ada", 2, day: day("2026-03-01"))
  _ = street.record("Ada", "Cleo", 1, day: day("2026-04-01"))
  _ = street.record("Ada", "Cloe", 1)
  expect street.merge(seen(street, 0), seen(street, 2)) == 3
  expect street.favors == dated("2026-03-01", "cb cb") + dated("2026-04-01", "bc") + undated("bc")
  expect street.record("Cloe", "Cleo", 1) == favors("ac")[0]
  expect street.names.values() == ["Ada", "Cleo", "Cloe"]
}

test "a merge is refused if the two have a favor between them, are one, or aren't as they were seen" {
  var street = three_neighbors()
  _ = street.record("Dev", "Ada", 1)
  (before, ben, dev) = (copy street, seen(street, 1), seen(street, 3))
  (other, refusal) = each(
    (seen(street, 0), Refusal.favors_between),
    (dev, Refusal.same_house),
    (Seen { ..ben, name: "Elif" }, Refusal.moved_out),
    (Seen { ..ben, name: "BEN" }, Refusal.moved_out),
    (Seen { ..ben, neighbor: 4 }, Refusal.moved_out),
  )
  expect street.merge(dev, other) fails refusal
  expect street.merge(other, dev) fails refusal
  expect street == before
}

test "two names that look alike can be merged either way, even with no favors" {
  var street = saved_with(["O'Neil", "O’Neil"]) else panic("the save was refused")
  (stray, kept) = (seen(street, 0), seen(street, 1))
  (from, into) = each((stray, kept), (kept, stray))
  expect street.merge(from, into) == 0 and street.names.values() == [into.name]
}

test "a saved street is refused if a favor has no balcony" {
  expect json.try_decode<Street>(`{"names":[[0,"A"],[1,"B"]],"favors":[{"helper":0,"helped":1}]}`)
    is not none
  expect json.try_decode<Street>(`{"names":[[0,"A"]],"favors":[{"helper":0,"helped":1}]}`) is none
}

fn saved_on(written: Str) -> Street? {
  favor = `{"helper":0,"helped":1,"day":"` + written + `"}`
  json.try_decode<Street>(`{"names":[[0,"A"],[1,"B"]],"favors":[` + favor + "]}")
}

test "a saved day is read as it's written, and refused unless it could have been typed in" {
  expect saved_on("2024-02-29")?.favors == dated("2024-02-29", "ab")
  expect saved_on(each("2026-02-29", "1999-12-31", "2100-01-01", "3/4/2026")) is none
}

fn saved_with(names: [Str]) -> Street? {
  entries = List.filled_by(names.size, i => "[{i},\"{names[i]}\"]")
  json.try_decode<Street>(`{"favors":[],"names":[` + entries.join(",") + "]}")
}

test "a saved street is refused unless its names could have been typed in" {
  expect saved_with(["Ada", "Jo Ann", "Joann", "Twenty letters, just"]) is not none
  expect saved_with(["Ada", "ada", ""]) is none
  expect saved_with(["Ada", "Ben", "ada"]) is none
  expect saved_with(["Ada", ""]) is none
  expect saved_with(["\u{200b}"]) is none
  expect saved_with(["Jo Ann", "Jo  Ann"]) is none
  expect saved_with(["Twenty-one characters"]) is none
}

// The rest is a plain model of a street. Its people are cases, so it has no names to match.
table Person | tidy: Str | sloppy: Str {
  ada        | "Ada"     | " Ada\t"
  jo_ann     | "Jo Ann"  | "Jo\u{a0} Ann"
  joann      | "Joann"   | "Joann "
  oz         | "Öz"      | "\u{feff}Öz"
}

// The model compares days as they're written, and an undated favor has "".
table Span   | from: Str    | to: Str {
  all_time   | ""           | "9999"
  no_date    | ""           | ""
  march      | "2026-03-01" | "2026-03-31"
  winter     | "2025-12-01" | "2026-03-31"
  from_april | "2026-04-01" | "2099-12-31"
}

fn Span.period(self) -> Period {
  match self {
    :all_time => :all_time
    :no_date => :no_date
    else => months(@from[..7], @to[..7])
  }
}

fn written(bead: DatedFavor) -> Text { bead.day.map(day => "{day}") else "" }
fn Span.has(self, bead: DatedFavor) -> Bool { @from <= written(bead) <= @to }

type Step =
  | enter(Person, Person, Times, When)
  | take_back(Person, Person, Span)
  | repeat(Person, Person, Span)
  | cut(Person, Person, Span)
  | redate(row: Size, When)
  | rename(Person, Person)
  | remove(Person)
  | merge(Person, Person)

data Resident { turn: Neighbor, person: Person }
data Model { houses: List<Resident> = [], beads: List<DatedFavor> = [] }

fn Model.turn(self, person: Person) -> Neighbor? {
  @houses.first_where(house => house.person == person)?.turn
}

fn Model.between(self, helper: Person, helped: Person) -> Favor? {
  Favor { helper: try @turn(helper), helped: try @turn(helped) }
}

fn Model.latest(self, done: Favor, span: Span) -> DatedFavor? {
  @beads.filter(bead => bead.bead() == done and span.has(bead)).sorted_by(written).last()
}

fn Model.in_month_of(self, date: Str) -> Int {
  @beads.count(bead => written(bead).first_bytes(7) == date.first_bytes(7))
}

fn Model.refusal(self, times: Int, date: Str) -> Refusal? {
  if @beads.size + times > 5000 { return :no_beads }
  if @in_month_of(date) + times <= 999 { return none }
  if date == "" { :full_undated } else { :full_month }
}

fn Model.welcome(edit self, person: Person) -> Neighbor {
  if @turn(person) is some(known) { return known }
  var turn = 0
  while @houses.any(house => house.turn == turn) { turn += 1 }
  @houses.push(Resident { turn, person })
  turn
}

fn take_step(step: Step, edit street: Street, edit model: Model) {
  match step {
    :enter(from, to, times, when) => if from == to {
      expect street.record(from.sloppy, unicode.upper(to.tidy), times) fails Refusal.same_neighbor
    } else if model.refusal(times, when.written) is some(refusal) {
      expect street.record(from.sloppy, to.sloppy, times, day: when.day()) fails refusal
    } else {
      _ = street.record(from.sloppy, to.sloppy, times, day: when.day())
      done = DatedFavor { day: when.day(), helper: model.welcome(from), helped: model.welcome(to) }
      model.beads.grow_by(times, done)
    }
    :take_back(from, to, span) => {
      done = model.between(from, to) else return
      street.take_back(done, span.period())
      _ = model.beads.remove(model.beads.find(model.latest(done, span) else return) else return)
    }
    :repeat(from, to, span) => {
      done = model.between(from, to) else return
      match model.latest(done, span) {
        none => expect street.repeat(done, span.period()) fails Refusal.gone
        some(bead) if model.refusal(1, written(bead)) is some(refusal) =>
          expect street.repeat(done, span.period()) fails refusal
        some(bead) => {
          street.repeat(done, span.period())
          model.beads.push(bead)
        }
      }
    }
    :cut(from, to, span) => {
      done = model.between(from, to) else return
      street.cut_string(done, span.period())
      model.beads.retain(bead => bead.bead() != done or not span.has(bead))
    }
    :redate(place, when) => {
      if model.beads.is_empty() { return }
      row = copy model.beads[place % model.beads.size]
      var others = Model { ..model, beads: model.beads.filter(bead => bead != row) }
      times = model.beads.size - others.beads.size
      if others.refusal(times, when.written) is some(refusal) {
        expect street.redate(row, when.day()) fails refusal
        return
      }

      expect street.redate(row, when.day()) == times
      others.beads.grow_by(times, DatedFavor { ..row, day: when.day() })
      model = others
    }
    :rename(from, to) => {
      turn = model.turn(from) else return
      if from != to and model.turn(to) is not none {
        expect street.set_name(turn, unicode.upper(to.sloppy)) fails Refusal.name_taken
        return
      }

      street.set_name(turn, to.sloppy)
      for edit house in model.houses {
        if house.turn == turn { house.person = to }
      }
    }
    :remove(person) => {
      turn = model.turn(person) else return
      street.move_out(turn)
      model.houses.retain(house => house.turn != turn)
      model.beads.retain(bead => bead.helper != turn and bead.helped != turn)
    }
    :merge(from, to) => {
      (lost, turn) = (model.turn(from) else return, model.turn(to) else return)
      (stray, kept) =
        (Seen { neighbor: lost, name: from.tidy }, Seen { neighbor: turn, name: to.tidy })
      var beads = copy model.beads, moved = 0
      for edit bead in beads {
        if bead.helper == lost { (bead.helper, moved) = (turn, moved + 1) }
        if bead.helped == lost { (bead.helped, moved) = (turn, moved + 1) }
      }

      if from == to {
        expect street.merge(stray, kept) fails Refusal.same_house
      } else if beads.any(bead => bead.helper == bead.helped) {
        expect street.merge(stray, kept) fails Refusal.favors_between
      } else {
        expect street.merge(stray, kept) == moved
        model = Model { houses: model.houses.filter(house => house.turn != lost), beads }
      }
    }
  }
}

test "after any changes, a street, its save, its link and its periods agree with a plain model" (
  steps: List<Step>,
) {
  var street = Street(), model = Model {}
  for step in steps {
    take_step(step, edit street, edit model)
    saved = json.decode<Street>(json.encode(street))
    linked = link.read_street(link.write(street)) else panic("the link was refused")
    for found in [street, saved, linked] {
      expect found.names.keys() == model.houses.map(house => house.turn)
      expect found.names.values() == model.houses.map(house => Text(house.person.tidy))
      expect in_order(found.favors) == in_order(model.beads)
    }

    for span in Span.all {
      expect span.period().beads(street.favors).sorted()
        == model.beads.filter(bead => span.has(bead)).map(bead => bead.bead()).sorted()
    }
  }
}
