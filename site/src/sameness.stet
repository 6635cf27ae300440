// The loads up to a head count depend on nothing but the taps and counts up to it. In particular,
// they don't depend on the time, so a count can be tried before it's saved. There's no code here.
import ./day { Day }
import ./reckoning { counting_on }
import ./repair { corrected_loads, first_head_count }
import ./report { entries }
import ./stretch { discrepancy, first_try, lowest_position, settle, spread }
import ./visit { Riders, Visit }

// Two lists of visits have the same taps and head counts at their first few stops.
pub spec fn begin_alike(a: [Visit], b: [Visit], stops: Int) -> Bool {
  0 <= stops <= min(a.size, b.size) and every at in 0..stops {
    a[at].ons == b[at].ons and a[at].offs == b[at].offs and a[at].head_count == b[at].head_count
  }
}

pub proof fn entries_begin_alike(a: Day, b: Day, stops: Int) {
  require begin_alike(a.past, b.past, stops)
  require stops == 0 or (a.opening == b.opening and a.past[stops - 1].head_count is not none)

  spec (mine, theirs) = (entries(a), entries(b))
  claim mine.size > stops and theirs.size > stops and every at in 0..stops {
    mine[at].load == theirs[at].load and mine[at].correction == theirs[at].correction
  }

  prove entries(a).size == a.past.size + 1 and entries(b).size == b.past.size + 1
  if stops > 0 {
    loads_begin_alike(a.opening, a.past + [a.current], b.past + [b.current], stops)
  }
}

proof fn loads_begin_alike(opening: Riders, a: [Visit], b: [Visit], stops: Int) {
  require begin_alike(a, b, stops)
  require stops == 0 or a[stops - 1].head_count is not none
  decreases stops
  claim corrected_loads(opening, a)[..stops] == corrected_loads(opening, b)[..stops]

  if stops == 0 { return }
  if first_head_count(a) is some((first, riders)) {
    prove first_head_count(b) == some((first, riders))
    settles_alike(opening, a[..first + 1], b[..first + 1], riders)
    loads_begin_alike(riders, a[first + 1..], b[first + 1..], stops - first - 1)
  }
}

proof fn settles_alike(start: Riders, a: [Visit], b: [Visit], end: Riders?) {
  require a.size == b.size and begin_alike(a, b, a.size)
  decreases (a.size, if end is none { 1 } else { 0 })
  claim settle(start, a, end) == settle(start, b, end)

  if a.is_empty() { return }
  first_tries_are_alike(start, a, b, end)
  tried = first_try(start, a, end)
  low = lowest_position(tried)
  if tried[low] < 0 {
    settles_alike(start, a[..low + 1], b[..low + 1], 0)
    settles_alike(0, a[low + 1..], b[low + 1..], end)
  }
}

proof fn first_tries_are_alike(start: Riders, a: [Visit], b: [Visit], end: Riders?) {
  require a.size == b.size and begin_alike(a, b, a.size) and not a.is_empty()
  claim first_try(start, a, end) == first_try(start, b, end)

  prove every at in 0..a.size { counting_on(start, a, at) == counting_on(start, b, at) }
  prove discrepancy(start, a, end) == discrepancy(start, b, end)
  prove a.map(visit => visit.taps()) == b.map(visit => visit.taps())
  prove spread(discrepancy(start, a, end), a) == spread(discrepancy(start, a, end), b)
}
