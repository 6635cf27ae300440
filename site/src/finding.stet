// What a head count finds, so that the guide can see its effect before saving it.
import time { TimeOfDay }
import ./day { Day }
import ./report { Entry }
import ./visit { Riders }

pub data Finding {
  // The previous head count, plus the taps since.
  expected: Int,
  discrepancy: Int,
  // The stops since the previous head count, as this one would leave them.
  repaired: List<Entry>,
}

// The opening count is always there to fall back on.
pub fn previous_head_count(day: Day, stops_made: Int) -> Int {
  day.past[..min(stops_made - 1, day.past.size)]
      .find_last_where(visit => visit.head_count is not none)
      .map(position => position + 1)
    else 0
}

// How many stops the bus has left since anyone counted heads.
pub fn stops_unchecked(day: Day) -> Int {
  day.position() - previous_head_count(day, day.position() + 1)
}

// There's nothing to find before the first stop, or at one that the bus hasn't reached.
pub fn try_head_count(day: Day, stops_made: Int, riders: Riders) -> Finding? {
  if not (1 <= stops_made <= day.position() + 1) { return none }
  var tried = copy day
  tried.count_heads(stops_made, riders, TimeOfDay.from_ms_since_midnight(0))

  previous = previous_head_count(day, stops_made)
  start = day.head_count(previous) else panic("that stop was found by its head count")
  repaired = report.entries(tried)[previous..stops_made].list()
  expected = start + repaired.sum(entry => entry.visit.net())
  Finding { expected, discrepancy: riders - expected, repaired }
}
