// The street that's on show.
import ./examples { Example }

pub var street = Example.lantern_lane.street()
