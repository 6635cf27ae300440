// Several days laid over each other, lap by lap and stop by stop.
import fields
import time { TimeOfDay }
import ./day { Day }
import ./pooling { adding_a_day, is_pool, left_on, pickups_on }
import ./relief { ExtraBus }
import ./visit { left_waiting }

// One stop on one lap, on all of the days together.
pub data Call {
  left_behind: Int = 0,
  // What a run that joins here picks up, and on how many of the days that's anybody.
  pickups: Int = 0,
  days_helped: Int = 0,
  // This is none if the bus never pulled away from here.
  departures: Span? = none,
}

pub data Span { earliest: TimeOfDay, latest: TimeOfDay }

pub Call is fields.Fields
pub Span is fields.Fields

// There's a call for each position that any of the days reached.
pub fn pooled(days: [Day], bus: ExtraBus) -> List<Call> {
  claim is_pool(result, days, bus)

  var calls = List<Call>()
  for done, counted in days {
    proof adding_a_day(calls, days[..done], counted, bus)
    calls = with_day(calls, counted, bus)
  }

  calls
}

// A tap only has to add today to the kept days' calls, however many of those days there are.
pub fn with_day(calls: [Call], counted: Day, bus: ExtraBus) -> List<Call> {
  claim result.size == max(calls.size, counted.past.size + 1)
  claim every at, call in result {
    was = calls.get(at) else Call {}
    call.left_behind == was.left_behind + left_on(counted, at)
      and call.pickups == was.pickups + pickups_on(counted, bus, at)
      and call.days_helped == was.days_helped + if pickups_on(counted, bus, at) > 0 { 1 } else { 0 }
  }

  visits = counted.visits()
  waiting = left_waiting(visits)
  List.filled_by(max(calls.size, visits.size), at => {
    call = calls.get(at) else Call {}
    if at >= visits.size { return call }
    pickups = relief.pickups(waiting, bus, at)
    Call {
      left_behind: call.left_behind + waiting[at],
      pickups: call.pickups + pickups,
      days_helped: call.days_helped + if pickups > 0 { 1 } else { 0 },
      departures: widened(call.departures, visits[at].departed),
    }
  })
}

fn widened(span: Span?, departed: TimeOfDay?) -> Span? {
  time = departed else return span
  was = span else Span { earliest: time, latest: time }
  Span { earliest: min(was.earliest, time), latest: max(was.latest, time) }
}
