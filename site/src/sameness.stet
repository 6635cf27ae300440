// The loads up to a head count or a full stop depend on nothing but the taps, counts and full stops
// up to it. In particular, they don't depend on the time, so a count can be tried before it's
// saved. There's no code here.
import ./day { Day }
import ./full { as_counted, known_load }
import ./reckoning { counting_on }
import ./repair { corrected_loads, count_before, every_stretch_is_settled, stretch_around }
import ./report { entries }
import ./stretch { discrepancy, first_try, lowest_position, settle, spread }
import ./visit { Riders, Visit }

// Two lists of visits have the same taps and head counts at their first few stops.
pub spec fn begin_alike(a: [Visit], b: [Visit], stops: Int) -> Bool {
  0 <= stops <= min(a.size, b.size) and every at in 0..stops {
    a[at].ons == b[at].ons and a[at].offs == b[at].offs and a[at].head_count == b[at].head_count
  }
}

pub proof fn entries_begin_alike(a: Day, b: Day, stops: Int) {
  require begin_alike(a.past, b.past, stops)
  require every at in 0..stops {
    known_load(a.route, a.past[at]) == known_load(b.route, b.past[at])
  }

  require stops == 0
    or (a.opening == b.opening and known_load(a.route, a.past[stops - 1]) is not none)

  spec (mine, theirs) = (entries(a), entries(b))
  claim mine.size > stops and theirs.size > stops and every at in 0..stops {
    mine[at].load == theirs[at].load and mine[at].correction == theirs[at].correction
  }

  prove entries(a).size == a.past.size + 1 and entries(b).size == b.past.size + 1
  if stops > 0 {
    loads_begin_alike(a.opening, as_counted(a), as_counted(b), stops)
  }
}

proof fn loads_begin_alike(opening: Riders, a: [Visit], b: [Visit], stops: Int) {
  require begin_alike(a, b, stops)
  require stops == 0 or a[stops - 1].head_count is not none
  decreases stops
  claim corrected_loads(opening, a)[..stops] == corrected_loads(opening, b)[..stops]

  if stops == 0 { return }
  (from, _) = stretch_around(a, stops - 1)
  start = count_before(opening, a, from) else 0
  loads_begin_alike(opening, a, b, from)
  every_stretch_is_settled(opening, a, from, stops, start)
  every_stretch_is_settled(opening, b, from, stops, start)
  settles_alike(start, a[from..stops], b[from..stops], a[stops - 1].head_count)
}

proof fn settles_alike(start: Riders, a: [Visit], b: [Visit], end: Riders?) {
  require a.size == b.size and begin_alike(a, b, a.size)
  decreases (a.size, if end is none { 1 } else { 0 })
  claim settle(start, a, end) == settle(start, b, end)

  if a.is_empty() { return }
  first_tries_are_alike(start, a, b, end)
  tried = first_try(start, a, end)
  low = lowest_position(tried)
  if tried[low] < 0 {
    settles_alike(start, a[..low + 1], b[..low + 1], 0)
    settles_alike(0, a[low + 1..], b[low + 1..], end)
  }
}

proof fn first_tries_are_alike(start: Riders, a: [Visit], b: [Visit], end: Riders?) {
  require a.size == b.size and begin_alike(a, b, a.size) and not a.is_empty()
  claim first_try(start, a, end) == first_try(start, b, end)

  prove every at in 0..a.size { counting_on(start, a, at) == counting_on(start, b, at) }
  prove discrepancy(start, a, end) == discrepancy(start, b, end)
  prove a.map(visit => visit.taps()) == b.map(visit => visit.taps())
  prove spread(discrepancy(start, a, end), a) == spread(discrepancy(start, a, end), b)
}
