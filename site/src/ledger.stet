// The street that's on show.
import ./examples { Example }
import ./rules/lifting { lift_all }

pub var street = Example.lantern_lane.street()

pub live plan = lift_all(@street.favors)
