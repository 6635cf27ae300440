// Turns a day's taps and head counts into the load after every stop.
//
// Here a head count takes in full stops too. The visits come from `full.as_counted`, which puts the
// seats in as the head count of each full stop that has none.
import ./stretch { settle }
import ./visit { Riders, Visit }

// The laps run on from one another in `visits`, so riders still aboard carry into the next lap.
// This doesn't recurse, since a day with thousands of full stops would use up the stack.
pub fn corrected_loads(opening: Riders, visits: [Visit]) -> List<Int> {
  claim terminates
  claim result.size == visits.size
  claim every load in result { load >= 0 }
  claim every at, visit in visits {
    if visit.head_count is some(counted) { result[at] == counted }
  }

  claim are_settled(opening, visits, result)

  var loads = List<Int>(), start = opening
  for at, visit in visits {
    // The loads so far are those of whole stretches, and `start` begins the one that's under way.
    invariant loads.size == visits.size or count_before(opening, visits, loads.size) == some(start)
    invariant every between in loads.size..at { visits[between].head_count is none }
    invariant are_settled(opening, visits, loads)

    if visit.head_count is none and at + 1 < visits.size { continue }
    loads.append(settle(start, visits[loads.size..at + 1], visit.head_count))
    if visit.head_count is some(counted) { start = counted }
  }

  loads
}

pub spec fn count_before(opening: Riders, visits: [Visit], at: Int) -> Riders? {
  if at == 0 { opening } else { visits[at - 1].head_count }
}

// The stops from just after one head count, up to the next or to the end of the day.
pub spec fn is_stretch(visits: [Visit], from: Int, to: Int) -> Bool {
  0 <= from < to <= visits.size
    and (from == 0 or visits[from - 1].head_count is not none)
    and (to == visits.size or visits[to - 1].head_count is not none)
    and every at in from..to - 1 { visits[at].head_count is none }
}

// Each stretch that these loads reach is settled by itself.
spec fn are_settled(opening: Riders, visits: [Visit], loads: [Int]) -> Bool {
  every from in 0..loads.size {
    every to in from + 1..=loads.size {
      if is_stretch(visits, from, to) and count_before(opening, visits, from) is some(start) {
        settle(start, visits[from..to], visits[to - 1].head_count) returns _
          and loads[from..to] == settle(start, visits[from..to], visits[to - 1].head_count)
      }
    }
  }
}

// Where the stretch that has this stop begins and ends.
pub spec fn stretch_around(visits: [Visit], at: Int) -> (Int, Int) {
  require 0 <= at < visits.size
  claim result.0 <= at < result.1 and is_stretch(visits, result.0, result.1)

  from = (visits[..at].find_last_where(visit => visit.head_count is not none) else -1) + 1
  ahead = visits[at..].find_where(visit => visit.head_count is not none)
  (from, if ahead is some(stops) { at + stops + 1 } else { visits.size })
}

// A head count cuts the day in two. Nothing that comes after it changes a load up to it, and
// nothing that came before it changes a load after it.
pub proof fn head_count_cuts_the_day(opening: Riders, visits: [Visit], at: Int, counted: Riders) {
  require 0 <= at < visits.size and visits[at].head_count == some(counted)
  claim corrected_loads(opening, visits)
    == corrected_loads(opening, visits[..at + 1]) + corrected_loads(counted, visits[at + 1..])

  // Each stop is in the same stretch of the whole day as of its own part.
  prove every stop in 0..at + 1 {
    corrected_loads(opening, visits)[stop] == corrected_loads(opening, visits[..at + 1])[stop]
  } by {
    (from, to) = stretch_around(visits, stop)
    start = count_before(opening, visits, from) else 0
    every_stretch_is_settled(opening, visits, from, to, start)
    every_stretch_is_settled(opening, visits[..at + 1], from, to, start)
  }

  prove every stop in at + 1..visits.size {
    corrected_loads(opening, visits)[stop]
      == corrected_loads(counted, visits[at + 1..])[stop - at - 1]
  } by {
    (from, to) = stretch_around(visits, stop)
    start = count_before(opening, visits, from) else 0
    every_stretch_is_settled(opening, visits, from, to, start)
    every_stretch_is_settled(counted, visits[at + 1..], from - at - 1, to - at - 1, start)
  }
}

// So the riders at the start make no difference to a load, from the first head count on.
pub proof fn opening_stops_at_a_count(one: Riders, other: Riders, visits: [Visit], at: Int) {
  require 0 <= at < visits.size and visits[at].head_count is not none
  claim every stop in at..visits.size {
    corrected_loads(one, visits)[stop] == corrected_loads(other, visits)[stop]
  } by {
    // A later stop's stretch begins at a head count, which is the same for both.
    if stop > at {
      (from, to) = stretch_around(visits, stop)
      start = count_before(one, visits, from) else 0
      every_stretch_is_settled(one, visits, from, to, start)
      every_stretch_is_settled(other, visits, from, to, start)
    }
  }
}

// Between two head counts, the loads are those of that stretch, settled by itself. So all that's
// proved of `settle` holds for every stretch of a day.
pub proof fn every_stretch_is_settled(
  opening: Riders,
  visits: [Visit],
  from: Int,
  to: Int,
  start: Riders,
) {
  require 0 <= from < to <= visits.size
  require if from == 0 { start == opening } else { visits[from - 1].head_count == some(start) }
  require every at in from..to - 1 { visits[at].head_count is none }
  require to == visits.size or visits[to - 1].head_count is not none
  claim corrected_loads(opening, visits)[from..to]
    == settle(start, visits[from..to], visits[to - 1].head_count)
}

// A stop that has no taps yet, straight after a head count, has just the riders who were counted.
pub proof fn new_stop_keeps_the_count(opening: Riders, visits: [Visit], counted: Riders) {
  require visits.last() == some(Visit {})
  require if visits.size == 1 {
    opening == counted
  } else {
    visits[visits.size - 2].head_count == some(counted)
  }

  claim corrected_loads(opening, visits)[visits.size - 1] == counted
}
