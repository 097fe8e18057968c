// The stretch of time whose favors are shown.
import time { YearMonth }
import ./favor { DatedFavor, Day, Favor }

// Every favor on show is drawn as a bead of its own, and more than this would be a blur.
pub const max_beads = 999

pub const max_favors = 5000

pub type Period = all_time | no_date | months(first: YearMonth, last: YearMonth)

// The month that a favor belongs to, or else "No date".
pub fn Period.around(day: Day?) -> Period {
  date = day else return :no_date
  month = YearMonth { year: date.year, month: date.month }
  :months(month, month)
}

pub fn Period.year(year: time.Year) -> Period {
  :months(YearMonth { year, month: 1 }, YearMonth { year, month: 12 })
}

pub fn Period.covers(self, day: Day?) -> Bool {
  claim if self is :all_time { result }
  claim if self is :no_date { result == (day is none) }
  claim if self is :months(first, last) {
    result
      == (day is some(date)
        and 12 * first.year + first.month
          <= 12 * date.year + date.month
          <= 12 * last.year + last.month)
  }

  match self {
    :all_time => true
    :no_date => day is none
    :months(first, last) =>
      day is some(date) and first <= YearMonth { year: date.year, month: date.month } <= last
  }
}

// No favor is in two months, or in a month and under "No date", or in neither.
pub proof fn belongs_to_just_one(day: Day?, month: YearMonth) {
  claim Period.around(day).covers(day)
  claim Period.no_date.covers(day) == (Period.around(day) == :no_date)
  claim Period.months(month, month).covers(day) == (Period.around(day) == :months(month, month))
}

pub fn Period.count(self, favors: [DatedFavor]) -> Int { favors.count(favor => @covers(favor.day)) }

pub fn Period.fits(self, favors: [DatedFavor]) -> Bool { @count(favors) <= max_beads }

// Whether each month can be shown, and "No date" too.
pub fn every_month_fits(favors: [DatedFavor]) -> Bool {
  require favors.size <= max_favors
  claim never panics
  claim result == every day: Day? { Period.around(day).fits(favors) }

  Set.of(favors.map(favor => Period.around(favor.day))).keys().all(month => month.fits(favors))
}

pub fn Period.select(self, favors: [DatedFavor]) -> List<DatedFavor> {
  claim every favor: DatedFavor {
    result.count_of(favor) == if @covers(favor.day) { favors.count_of(favor) } else { 0 }
  }

  favors.filter(favor => @covers(favor.day))
}

// Each of the period's favors is one bead, and no other favor is.
pub fn Period.beads(self, favors: [DatedFavor]) -> List<Favor> {
  claim result.size == @count(favors)
  claim every bead: Favor {
    result.count_of(bead) == favors.count(favor => favor.bead() == bead and @covers(favor.day))
  }

  @select(favors).map(favor => favor.bead())
}

// The single picks. Each year that has favors comes before its months, and the newest come first.
pub fn offered(favors: [DatedFavor]) -> List<Period> {
  var picks = Set<Period>()
  picks.add(:all_time)
  for favor in favors.sorted_by(each => -each.recency()) {
    if favor.day is some(date) { picks.add(Period.year(date.year)) }
    picks.add(Period.around(favor.day))
  }

  picks.add(:no_date)
  picks.keys()
}
