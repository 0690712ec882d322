// A fire station, and what the planner can set for it.
import ./clock { Seconds }
import ./land { Place }

// The turnout of a crew that's already with its engine.
pub const staffed_turnout = 60

// Which of its idle engines a station lends, to stand by at an empty one.
pub table Lending | title: Str {
  keeps_all       | "never"
  keeps_one       | "if one stays"
  keeps_none      | "even the last"
}

pub data Station {
  place: Place,
  is_staffed: Bool = false,
  // How long volunteers take to get an engine out of the door. By day they come from work.
  day_turnout: Seconds = 5 * clock.minute,
  night_turnout: Seconds = 4 * clock.minute,
  // How long it stays empty before it asks for an engine to stand by. With none, it never asks.
  cover_delay: Seconds? = none,
  lending: Lending = :keeps_one,
}

// The keys would take millions of presses to set a longer turnout or delay. One from a file could
// be long enough to overflow the clock.
const longest_setting = 100 * clock.year

pub fn Station.is_possible(self) -> Bool {
  @day_turnout <= longest_setting
    and @night_turnout <= longest_setting
    and (@cover_delay else 0) <= longest_setting
}

pub fn Station.turnout(self, now: Seconds) -> Seconds {
  spec is_day = 6 * 3600 <= now % 86_400 < 18 * 3600
  claim if @is_staffed { result == 60 }
  claim if not @is_staffed {
    result == if is_day { @day_turnout } else { @night_turnout }
  }

  if @is_staffed {
    staffed_turnout
  } else if clock.is_night(now) {
    @night_turnout
  } else {
    @day_turnout
  }
}

test "only volunteers' turnout depends on the hour" {
  volunteers = Station { place: Place(0, 0), day_turnout: 400, night_turnout: 200 }
  expect volunteers.turnout(12 * clock.hour) == 400 and volunteers.turnout(0) == 200
  expect Station { ..volunteers, is_staffed: true }.turnout(each(0, 12 * clock.hour)) == 60
}
