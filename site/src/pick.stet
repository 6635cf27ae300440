// An earlier lap that the guide has picked on the chart, in place of following the bus.
import time { Date }
import ./day { Day, keeps_the_record }
import ./visit { Visit }

// Another day may have a lap of the same number, so a lap is also known by its taps and times.
pub type Pick { pub readonly number: Int, date: Date?, visits: List<Visit> }

// Only a lap that the bus has finished can be picked.
pub fn Pick.of(day: Day, number: Int) -> Pick? {
  claim (result is none) == (number < 1 or number * day.route.stops.size > day.past.size)
  claim if result is some(pick) { pick.number == number }

  stops = day.route.stops.size
  if not (1 <= number < day.route.lap_at(day.position())) { return none }
  visits = day.past[(number - 1) * stops..number * stops]
  Pick { number, date: day.date, visits: visits.map(visit => Visit { ..visit, head_count: none }) }
}

pub fn Pick.is_in(self, day: Day) -> Bool { Pick.of(day, @number) == self }

// No tap, head count, Next stop or change of route loses a pick.
pub proof fn pick_outlasts_counting(before: Day, after: Day, pick: Pick) {
  require keeps_the_record(before, after) and pick.is_in(before)
  claim pick.is_in(after)
}
