// On a route that only leaves people when the bus is full, a stop where any were left tells the
// load, just as a head count does.
import ./day { Day }
import ./visit { Visit }

// The stop that the bus is still at doesn't count yet.
pub fn is_full_stop(day: Day, position: Size) -> Bool {
  day.route.only_leaves_when_full
    and position < day.past.size
    and day.past[position].left_behind > 0
}

// The day's visits as the repair takes them, with the seats standing in for a head count at each
// full stop that has none. These are never saved or shown, so they can't pass for the guide's own.
pub fn as_counted(day: Day) -> List<Visit> {
  spec visits = day.past + [day.current]
  claim result.size == visits.size
  claim every at, visit in visits {
    result[at]
      == if is_full_stop(day, at) and visit.head_count is none {
        Visit { ..visit, head_count: day.route.seats }
      } else {
        visit
      }
  }

  claim day.route.only_leaves_when_full or result == visits

  var counted = day.visits()
  for at, visit in day.past {
    if is_full_stop(day, at) and visit.head_count is none {
      counted[at].head_count = day.route.seats
    }
  }

  counted
}
