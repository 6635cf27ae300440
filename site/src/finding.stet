// What a head count finds, so that the guide can see its effect before saving it.
import time { Date, TimeOfDay }
import ./day { Day, LocalTime }
import ./effect { after_saving }
import ./full { known_load }
import ./reckoning { net_taps }
import ./report { Entry }
import ./sameness { entries_begin_alike }
import ./visit { Riders }

// A view can't read the clock, so a count is previewed as if it were made at this moment. It has a
// date because a count can be the first departure, which dates the day. Neither that nor the time
// makes any difference to a load, and the previewed day is never saved.
pub const any_time = LocalTime {
  date: Date.from_day_number(0),
  time: TimeOfDay.from_ms_since_midnight(0),
}

pub data Finding {
  // The load at the previous head count or full stop, plus the taps since.
  expected: Int,
  discrepancy: Int,
  // The stops since then, as this count would leave them.
  repaired: List<Entry>,
  // Whether that was a full stop with no head count of its own.
  follows_full_stop: Bool,
}

// How many stops had been made at the previous head count or full stop. The opening count is always
// there to fall back on.
pub fn stretch_start(day: Day, stops_made: Int) -> Int {
  require 1 <= stops_made <= day.past.size + 1
  claim 0 <= result < stops_made
  claim result == 0 or known_load(day.route, day.past[result - 1]) is not none
  claim every at in result..stops_made - 1 { known_load(day.route, day.past[at]) is none }

  day.past[..stops_made - 1]
      .find_last_where(visit => known_load(day.route, visit) is not none)
      .map(position => position + 1)
    else 0
}

// How many stops the bus has left since anyone counted heads. A full stop isn't a count.
pub fn stops_unchecked(day: Day) -> Int {
  spec counted_at = day.past.size - result
  claim 0 <= counted_at <= day.past.size
  claim counted_at == 0 or day.past[counted_at - 1].head_count is not none
  claim every at in counted_at..day.past.size { day.past[at].head_count is none }

  latest =
    day.past.find_last_where(visit => visit.head_count is not none) else return day.position()
  day.position() - latest - 1
}

// There's nothing to find before the first stop, or at one that the bus hasn't reached.
pub fn try_head_count(day: Day, stops_made: Int, riders: Riders) -> Finding? {
  claim (result is none) == not (1 <= stops_made <= day.past.size + 1)

  // It lists every stop since the previous head count or full stop, and their corrections add up to
  // the gap.
  claim if result is some(found) and 1 <= stops_made <= day.past.size + 1 {
    from = stretch_start(day, stops_made)
    taps = net_taps((day.past + [day.current])[from..stops_made])
    found.repaired
        == report.entries(
          after_saving(day, :count_heads(Size(stops_made), riders, any_time))
        )[from..stops_made]
      and found.expected - taps == (day.head_count(from) else day.route.seats)
      and found.follows_full_stop == (day.head_count(from) is none)
      and found.discrepancy == riders - found.expected
      and found.discrepancy == found.repaired.sum(entry => entry.correction)
  }

  if not (1 <= stops_made <= day.position() + 1) { return none }
  tried = after_saving(day, :count_heads(Size(stops_made), riders, any_time))
  previous = stretch_start(day, stops_made)
  follows_full_stop = day.head_count(previous) is none
  start = day.head_count(previous) else day.route.seats
  repaired = report.entries(tried)[previous..stops_made].list()
  expected = start + repaired.sum(entry => entry.visit.net())
  proof corrections_add_up(start, repaired)
  Finding { expected, discrepancy: riders - expected, repaired, follows_full_stop }
}

// Whenever the count is saved, each stop in its preview gets just the load and correction that were
// shown.
pub proof fn preview_is_what_is_saved(day: Day, stops_made: Size, riders: Riders, now: LocalTime) {
  spec saved = report.entries(after_saving(day, :count_heads(stops_made, riders, now)))
  claim if try_head_count(day, stops_made, riders) is some(found) {
    every shown in found.repaired {
      shown.position < saved.size
        and shown.visit.ons == saved[shown.position].visit.ons
        and shown.visit.offs == saved[shown.position].visit.offs
        and shown.load == saved[shown.position].load
        and shown.correction == saved[shown.position].correction
    }
  }

  if not (1 <= stops_made <= day.past.size + 1) { return }
  (tried, kept) = (
    after_saving(day, :count_heads(stops_made, riders, any_time)),
    after_saving(day, :count_heads(stops_made, riders, now)),
  )
  entries_begin_alike(tried, kept, stops_made)
}

// And no stop up to the previous head count or full stop has its load or its correction changed.
pub proof fn saving_spares_earlier_stops(
  day: Day,
  stops_made: Size,
  riders: Riders,
  now: LocalTime,
) {
  require 1 <= stops_made <= day.past.size + 1

  spec from = stretch_start(day, stops_made)
  spec (was, saved) =
    (report.entries(day), report.entries(after_saving(day, :count_heads(stops_made, riders, now))))
  claim every at in 0..from {
    saved[at].load == was[at].load and saved[at].correction == was[at].correction
  }

  kept = after_saving(day, :count_heads(stops_made, riders, now))
  entries_begin_alike(day, kept, from)
}

// The last load of some stops in a row is the load before them, plus all their taps and
// corrections.
proof fn corrections_add_up(start: Int, run: [Entry]) {
  require every at, entry in run {
    entry.load
      == (if at == 0 { start } else { run[at - 1].load })
        + entry.visit.ons
        - entry.visit.offs
        + entry.correction
  }

  decreases run.size
  claim run.is_empty()
    or run[run.size - 1].load
      == start + run.sum(entry => entry.visit.net()) + run.sum(entry => entry.correction)

  if not run.is_empty() { corrections_add_up(start, run[..run.size - 1]) }
}
