// What it means for a stretch's loads to put more of its discrepancy on the busy stops. This is
// only for proofs.
import ./reckoning { counting_on, fix, gap, lower_reckoning }
import ./visit { Riders, Visit }

// Any two stops are treated fairly, unless the bus was forced empty between them.
pub spec fn favors_busier(start: Int, visits: [Visit], end: Riders?, loads: [Int]) -> Bool {
  require loads.size == visits.size

  every one in 0..visits.size {
    every other in 0..visits.size {
      is_cut = any at in min(one, other)..max(one, other) {
        is_forced_empty(start, visits, end, loads, at)
      }

      is_cut
        or are_fair(
          visits[one].ons + visits[one].offs,
          fix(start, visits, loads, one),
          visits[other].ons + visits[other].offs,
          fix(start, visits, loads, other),
        )
    }
  }
}

// A load of 0 is no excuse by itself. The taps have to put it below zero, one way or the other.
spec fn is_forced_empty(start: Int, visits: [Visit], end: Riders?, loads: [Int], at: Int) -> Bool {
  require 0 <= at < visits.size == loads.size

  loads[at] == 0 and lower_reckoning(start, visits, end, at) < 0
}

// Two corrections go the same way, the busier stop's is at least as large, and they're in the ratio
// of the stops' taps, but for less than a rider each.
pub spec fn are_fair(taps: Int, change: Int, other_taps: Int, other_change: Int) -> Bool {
  opaque

  (min(change, other_change) >= 0 or max(change, other_change) <= 0)
    and (taps <= other_taps or change.abs() >= other_change.abs())
    and (taps + other_taps == 0
      or (change * other_taps - other_change * taps).abs() < taps + other_taps)
}

// Two shares that are each within a rider of exact are in the ratio of their taps.
pub proof fn near_shares_are_in_ratio(
  riders: Int,
  all_taps: Int,
  a: Int,
  share_a: Int,
  b: Int,
  share_b: Int,
) {
  require a >= 0 and b >= 0 and a + b > 0
  require (share_a * all_taps - riders * a).abs() < all_taps
  require (share_b * all_taps - riders * b).abs() < all_taps
  claim (share_a * b - share_b * a).abs() < a + b

  (off_a, off_b) = (share_a * all_taps - riders * a, share_b * all_taps - riders * b)

  // The exact shares cancel, which leaves just the two rounding errors.
  prove (share_a * b - share_b * a) * all_taps == off_a * b - off_b * a
  prove (off_a * b).abs() <= (all_taps - 1) * b

  // The second is bounded in the same way as the first.
  prove (off_b * a).abs() <= (all_taps - 1) * a
}

// Two fair parts that meet where the bus was forced empty make a fair whole.
pub proof fn joining_keeps_fairness(
  start: Int,
  visits: [Visit],
  end: Riders?,
  before: [Int],
  after: [Int],
) {
  require before.size + after.size == visits.size and before.last() == some(0)
  require lower_reckoning(start, visits, end, before.size - 1) < 0
  require favors_busier(start, visits[..before.size], 0, before)
  require favors_busier(0, visits[before.size..], end, after)
  claim favors_busier(start, visits, end, before + after)

  (early, late, loads) = (visits[..before.size], visits[before.size..], before + after)
  prove is_forced_empty(start, visits, end, loads, before.size - 1)
  prove every at in 0..early.size {
    if is_forced_empty(start, early, 0, before, at) {
      is_forced_empty(start, visits, end, loads, at)
    }
  }

  prove every at in 0..late.size {
    if is_forced_empty(0, late, end, after, at) {
      is_forced_empty(start, visits, end, loads, before.size + at)
    }
  }

  prove every at in 0..early.size {
    fix(start, visits, loads, at) == fix(start, early, before, at)
  }

  prove every at in before.size..visits.size {
    fix(start, visits, loads, at) == fix(0, late, after, at - before.size)
  }
}
