// Which period the page shows of a street, since some may be too large.
import ./favor { Day }
import ./period { Period, max_beads }
import ./street { Street }

// Where the page opens.
pub fn opening_period(street: Street) -> Period {
  claim result.fits(street.favors)
  claim if street.favors.size <= max_beads {
    result == :all_time
  } else {
    is_latest_month(result, street)
  }

  if Period.all_time.fits(street.favors) { return :all_time }
  Period.around(street.favors.max_by(favor => favor.recency())?.day)
}

// The period to show, once a change may have made the chosen one too large.
pub fn settle(chosen: Period, street: Street) -> Period {
  claim result.fits(street.favors)
  claim if chosen.fits(street.favors) { result == chosen } else { is_latest_month(result, street) }

  if chosen.fits(street.favors) { chosen } else { opening_period(street) }
}

spec fn is_latest_month(month: Period, street: Street) -> Bool {
  any last in street.favors {
    last.day is not none
      and month == Period.around(last.day)
      and every other in street.favors { not other.is_later_than(last) }
  }
}

// Nothing that's on the street is ever out of reach.
pub proof fn every_favor_can_be_shown(street: Street, day: Day?) {
  claim settle(Period.around(day), street).covers(day)
}
