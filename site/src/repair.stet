// Turns a day's taps and head counts into the load after every stop.
import ./stretch { settle }
import ./visit { Riders, Visit }

// The laps run on from one another in `visits`, so riders still aboard carry into the next lap.
pub fn corrected_loads(opening: Riders, visits: [Visit]) -> List<Int> {
  claim terminates
  claim result == stretch_by_stretch(opening, visits)
  claim result.size == visits.size
  claim every load in result { load >= 0 }
  claim every at, visit in visits {
    if visit.head_count is some(counted) { result[at] == counted }
  }

  var loads = List<Int>(), start = opening
  while first_head_count(visits[loads.size..]) is some((at, counted)) {
    invariant loads.size <= visits.size
    invariant loads + stretch_by_stretch(start, visits[loads.size..])
      == stretch_by_stretch(opening, visits)
    decreases visits.size - loads.size

    from = loads.size
    loads.append(settle(start, visits[from..from + at + 1], counted))
    start = counted
  }

  loads + settle(start, visits[loads.size..], none)
}

// The same, for the proofs. Run on a day with thousands of full stops, it would use up the stack.
pub fn stretch_by_stretch(opening: Riders, visits: [Visit]) -> List<Int> {
  claim terminates
  claim result.size == visits.size
  claim every load in result { load >= 0 }
  claim every at, visit in visits {
    if visit.head_count is some(counted) { result[at] == counted }
  }

  (at, counted) = first_head_count(visits) else return settle(opening, visits, none)
  settle(opening, visits[..at + 1], counted) + stretch_by_stretch(counted, visits[at + 1..])
}

pub fn first_head_count(visits: [Visit]) -> (Int, Riders)? {
  for at, visit in visits {
    if visit.head_count is some(counted) { return (at, counted) }
  }

  none
}

// A head count cuts the day in two. Nothing that comes after it changes a load up to it, and
// nothing that came before it changes a load after it.
pub proof fn head_count_cuts_the_day(opening: Riders, visits: [Visit], at: Int, counted: Riders) {
  require 0 <= at < visits.size and visits[at].head_count == some(counted)
  decreases visits.size
  claim corrected_loads(opening, visits)
    == corrected_loads(opening, visits[..at + 1]) + corrected_loads(counted, visits[at + 1..])

  // The proof is by induction, on what's left after the day's first head count.
  if first_head_count(visits) is some((first, riders)) and first < at {
    head_count_cuts_the_day(riders, visits[first + 1..], at - first - 1, counted)
  }
}

// Between two head counts, the loads are those of that stretch, settled by itself.
pub proof fn one_stretch_is_settled(start: Riders, visits: [Visit]) {
  require not visits.is_empty()
  require every at in 0..visits.size - 1 { visits[at].head_count is none }
  claim corrected_loads(start, visits) == settle(start, visits, visits[visits.size - 1].head_count)
}

// That goes for every stretch of a day, so all that's proved of `settle` holds wherever it's used.
pub proof fn every_stretch_is_settled(
  opening: Riders,
  visits: [Visit],
  from: Int,
  to: Int,
  start: Riders,
) {
  require 0 <= from < to <= visits.size
  require if from == 0 { start == opening } else { visits[from - 1].head_count == some(start) }
  require every at in from..to - 1 { visits[at].head_count is none }
  require to == visits.size or visits[to - 1].head_count is not none
  decreases visits.size
  claim corrected_loads(opening, visits)[from..to]
    == settle(start, visits[from..to], visits[to - 1].head_count)

  if first_head_count(visits) is some((first, riders)) and first < from {
    every_stretch_is_settled(riders, visits[first + 1..], from - first - 1, to - first - 1, start)
  }
}

// A stop that has no taps yet, straight after a head count, has just the riders who were counted.
pub proof fn new_stop_keeps_the_count(opening: Riders, visits: [Visit], counted: Riders) {
  require visits.last() == some(Visit {})
  require if visits.size == 1 {
    opening == counted
  } else {
    visits[visits.size - 2].head_count == some(counted)
  }

  decreases visits.size
  claim corrected_loads(opening, visits)[visits.size - 1] == counted

  if first_head_count(visits) is some((first, riders)) {
    new_stop_keeps_the_count(riders, visits[first + 1..], counted)
  }
}
