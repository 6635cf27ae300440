// What's proved about a stretch whose first try goes below zero. There's no code here.
import ./reckoning { counting_on, fixes, gap, riders_moved }
import ./stretch { first_try, lowest_position, settle }
import ./visit { Riders, Visit }

// It doesn't happen unless it has to: taps that match the head count, if there is one, and never go
// below zero are left as they are.
pub proof fn sound_taps_are_left_alone(start: Riders, visits: [Visit], end: Riders?) {
  require gap(start, visits, end) == 0
  require every at in 0..visits.size { counting_on(start, visits, at) >= 0 }
  claim every at in 0..visits.size {
    settle(start, visits, end)[at] == counting_on(start, visits, at)
  }
}

// The bus is taken to have been empty at the lowest point, and each side is settled by itself.
pub proof fn empties_at_the_lowest_point(start: Riders, visits: [Visit], end: Riders?, low: Int) {
  require 0 <= low < visits.size

  spec tried = first_try(start, visits, end)
  spec is_first_lowest = every at in 0..visits.size {
    if at < low { tried[at] > tried[low] } else { tried[at] >= tried[low] }
  }

  claim if is_first_lowest and tried[low] < 0 {
    settle(start, visits, end)
      == settle(start, visits[..low + 1], 0) + settle(0, visits[low + 1..], end)
  }
}

// No other corrections that keep every load at zero or more, and match the head count, move fewer
// riders.
pub proof fn corrects_as_little_as_can_be(
  start: Riders,
  visits: [Visit],
  end: Riders?,
  other: [Int],
) {
  require other.size == visits.size and not visits.is_empty()
  require every at in 0..visits.size { counting_on(start, visits, at) + other[..at + 1].sum() >= 0 }
  require end is none or other.sum() == gap(start, visits, end)
  claim riders_moved(fixes(start, visits, settle(start, visits, end))) <= riders_moved(other)

  // However they're placed, the riders that `other` adds are enough to make do with.
  extra = other.sum(change => max(change, 0))
  prove every at in 0..visits.size { other[..at + 1].sum() <= extra } by {
    prove other[..at + 1].sum() <= other[..at + 1].sum(change => max(change, 0))
  }

  prove riders_moved(other) == 2 * extra - other.sum()
  makes_do_with(start, visits, end, extra)
}

// If `extra` more riders would be enough, `settle` adds no more than that. The proof follows its
// split, and shares `extra` between the two sides.
proof fn makes_do_with(start: Riders, visits: [Visit], end: Riders?, extra: Int) {
  require extra >= 0 and (visits.is_empty() or extra >= gap(start, visits, end))
  require every at in 0..visits.size { counting_on(start, visits, at) + extra >= 0 }
  decreases (visits.size, if end is none { 1 } else { 0 })

  spec taken_off = if end is none or visits.is_empty() {
    0
  } else {
    extra - gap(start, visits, end)
  }

  claim riders_moved(fixes(start, visits, settle(start, visits, end))) <= extra + taken_off

  if visits.is_empty() { return }
  tried = first_try(start, visits, end)
  low = lowest_position(tried)
  if tried[low] >= 0 {
    prove settle(start, visits, end) == tried
    return
  }

  (early, late) = (visits[..low + 1], visits[low + 1..])
  (before, after) = (settle(start, early, 0), settle(0, late, end))
  prove settle(start, visits, end) == before + after
  prove fixes(start, visits, before + after) == fixes(start, early, before) + fixes(0, late, after)
  depth = counting_on(start, visits, low)
  prove gap(start, early, 0) == -depth
  prove if end is not none { gap(0, late, end) == gap(start, visits, end) + depth }
  prove every at in 0..early.size {
    counting_on(start, early, at) == counting_on(start, visits, at)
  }

  prove every at in 0..late.size {
    counting_on(0, late, at) == counting_on(start, visits, low + 1 + at) - depth
  }

  // If the count found more riders, the taps were at their lowest so far at the split. If it found
  // fewer, they never get lower after it.
  if gap(start, visits, end) >= 0 {
    makes_do_with(start, early, 0, -depth)
    makes_do_with(0, late, end, extra + depth)
  } else {
    makes_do_with(start, early, 0, extra)
    prove every at in low + 1..visits.size { counting_on(start, visits, at) >= depth } by {
      prove tried[at] >= tried[low]
      prove tried[at] - counting_on(start, visits, at) <= tried[low] - depth
    }

    prove every at in 0..late.size { counting_on(0, late, at) >= 0 } by {
      prove counting_on(start, visits, low + 1 + at) >= depth
    }

    makes_do_with(0, late, end, 0)
  }
}
