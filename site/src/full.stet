// On a route that only leaves people when the bus is full, a stop where any were left tells the
// load, just as a head count does.
import ./day { Day }
import ./route { Route }
import ./visit { Riders, Visit }

// These two are only for a stop that the bus has left. The one that it's still at doesn't count
// yet.
pub fn is_full_stop(on_route: Route, visit: Visit) -> Bool {
  on_route.only_leaves_when_full and visit.left_behind > 0
}

// A head count is believed over the seats.
pub fn known_load(on_route: Route, visit: Visit) -> Riders? {
  if visit.head_count is none and is_full_stop(on_route, visit) {
    on_route.seats
  } else {
    visit.head_count
  }
}

// The day's visits as the repair takes them, with the seats standing in for a head count at each
// full stop that has none. These are never saved or shown, so they can't pass for the guide's own.
pub fn as_counted(day: Day) -> List<Visit> {
  claim result.size == day.past.size + 1 and result[day.past.size] == day.current
  claim every at, visit in day.past {
    result[at] == Visit { ..visit, head_count: known_load(day.route, visit) }
  }

  claim day.route.only_leaves_when_full or result == day.past + [day.current]

  day.past.map(visit => Visit { ..visit, head_count: known_load(day.route, visit) }) + [day.current]
}
