// Repairs one stretch: the stops after one head count, up to the next or to where the bus is now.
// As in repair.stet, a head count takes in full stops too.
import ./fairness { are_fair, favors_busier, joining_keeps_fairness, near_shares_are_in_ratio }
import ./reckoning { counting_on, fixes, gap, lower_reckoning, riders_moved }
import ./shares { rounds_by_remainder, share_out }
import ./visit { Riders, Visit }

// How many more riders were counted than the taps account for. With no head count, none is known.
pub fn discrepancy(start: Riders, visits: [Visit], end: Riders?) -> Int {
  spec by_taps = start + visits.sum(visit => visit.ons - visit.offs)
  claim result == if end is some(counted) { counted - by_taps } else { 0 }

  counted = end else return 0
  counted - start - visits.sum(visit => visit.net())
}

// Each stop's share of a discrepancy. Busy stops get more, since that's where miscounts happen.
// If nobody was tapped on or off at all, the stops share alike.
pub fn spread(riders: Int, visits: [Visit]) -> List<Int> {
  require not visits.is_empty()
  spec all_taps = visits.sum(visit => visit.ons + visit.offs)
  claim result.size == visits.size and result.sum() == riders
  claim every share in result {
    if riders >= 0 { share >= 0 } else { share <= 0 }
  }

  // A share is in proportion to the stop's taps, to within one rider.
  claim every at, visit in visits {
    if all_taps > 0 {
      (result[at] * all_taps - riders * (visit.ons + visit.offs)).abs() < all_taps
    }
  }

  // With no taps at all, it's an even share, to within one rider.
  claim every share in result {
    if all_taps == 0 { (share * visits.size - riders).abs() < visits.size }
  }

  claim rounds_by_remainder(
    riders.abs(),
    visits.map(visit => if all_taps > 0 { visit.ons + visit.offs } else { 1 }),
    result.map(share => share.abs()),
  )

  claim every busy in 0..visits.size {
    every quiet in 0..visits.size {
      if visits[busy].taps() > visits[quiet].taps() { result[busy].abs() >= result[quiet].abs() }
    }
  }

  taps = visits.map(visit => visit.taps())
  weights = if taps.sum() > 0 { taps } else { List.filled(visits.size, 1) }
  shares = share_out(riders.abs(), weights)
  if riders >= 0 { shares } else { shares.map(share => -share) }
}

// The load after each stop, going by its taps and its correction.
pub fn add_up(start: Riders, visits: [Visit], corrections: [Int]) -> List<Int> {
  require corrections.size == visits.size
  claim result.size == visits.size
  claim every at in 0..visits.size { correction(start, visits, result, at) == corrections[at] }
  claim (result.last() else start) == start + visits.sum(visit => visit.net()) + corrections.sum()
  claim fixes(start, visits, result) == corrections
  claim every at in 0..visits.size {
    result[at] == counting_on(start, visits, at) + corrections[..at + 1].sum()
  }

  var loads = List<Int>(), load = start
  for at, visit in visits {
    invariant loads.size == at and load == (loads.last() else start)
    invariant every i in 0..at {
      loads[i] == (if i == 0 { start } else { loads[i - 1] }) + visits[i].net() + corrections[i]
    }

    load += visit.net() + corrections[at]
    loads.push(load)
  }

  loads
}

// The riders that some loads add at a stop, on top of its taps. It's negative if they take some
// off.
pub fn correction(start: Riders, visits: [Visit], loads: [Int], at: Int) -> Int {
  require 0 <= at < visits.size == loads.size

  arriving = if at == 0 { start } else { loads[at - 1] }
  loads[at] - arriving - visits[at].net()
}

// The loads if the whole discrepancy is spread in one go. Some of them may be negative.
pub fn first_try(start: Riders, visits: [Visit], end: Riders?) -> List<Int> {
  require not visits.is_empty()
  claim favors_busier(start, visits, end, result)
  claim every at in 0..visits.size {
    correction(start, visits, result, at) == spread(discrepancy(start, visits, end), visits)[at]
  }

  // The loads draw away from the taps in one direction, by just the discrepancy in all.
  claim riders_moved(fixes(start, visits, result)) == gap(start, visits, end).abs()
  claim every later in 0..visits.size {
    drift = result[later] - counting_on(start, visits, later)
    min(gap(start, visits, end), 0) <= drift <= max(gap(start, visits, end), 0)
  }

  claim every later in 0..visits.size {
    every earlier in 0..later {
      between = result[later]
        - counting_on(start, visits, later)
        - (result[earlier] - counting_on(start, visits, earlier))
      if gap(start, visits, end) >= 0 { between >= 0 } else { between <= 0 }
    }
  }

  shares = spread(discrepancy(start, visits, end), visits)
  prove shares.sum() == gap(start, visits, end)
  prove every at in 0..visits.size {
    min(shares.sum(), 0) <= shares[..at + 1].sum() <= max(shares.sum(), 0)
  }

  prove riders_moved(shares) == shares.sum().abs()
  proof spread_is_fair(discrepancy(start, visits, end), visits)
  add_up(start, visits, shares)
}

// The load after each stop of a stretch that began with `start` aboard. `end` is its head count,
// or none if that hasn't been made yet.
//
// If the first try goes below zero, the bus is taken to have been empty at its lowest point, as if
// someone had counted there, and each side of that point is settled by itself.
pub fn settle(start: Riders, visits: [Visit], end: Riders?) -> List<Int> {
  decreases (visits.size, if end is none { 1 } else { 0 })
  claim terminates
  claim result.size == visits.size
  claim every load in result { load >= 0 }
  claim if end is some(counted) and not visits.is_empty() { result[visits.size - 1] == counted }
  claim favors_busier(start, visits, end, result)
  claim if not visits.is_empty() and first_try(start, visits, end).all(load => load >= 0) {
    result == first_try(start, visits, end)
  }

  // So the bus is only ever shown as empty where the taps, read one way or the other, allow it.
  claim every at in 0..visits.size { result[at] >= lower_reckoning(start, visits, end, at) }

  if visits.is_empty() { return [] }
  loads = first_try(start, visits, end)
  lowest = lowest_position(loads)
  if loads[lowest] >= 0 { return loads }
  before = settle(start, visits[..lowest + 1], 0)
  after = settle(0, visits[lowest + 1..], end)
  proof joining_keeps_fairness(start, visits, end, before, after)
  before + after
}

pub fn lowest_position(loads: [Int]) -> Int {
  require not loads.is_empty()
  claim 0 <= result < loads.size
  claim every load in loads { load >= loads[result] }
  claim every earlier in 0..result { loads[earlier] > loads[result] }

  var lowest = 0
  for at, load in loads {
    if load < loads[lowest] { lowest = at }
  }

  lowest
}

proof fn spread_is_fair(riders: Int, visits: [Visit]) {
  require not visits.is_empty() and riders > Int.min_value()

  spec shares = spread(riders, visits)
  claim every one in 0..visits.size {
    every other in 0..visits.size {
      are_fair(
        visits[one].ons + visits[one].offs,
        shares[one],
        visits[other].ons + visits[other].offs,
        shares[other],
      )
    }
  } by {
    (a, b) = (visits[one].ons + visits[one].offs, visits[other].ons + visits[other].offs)
    if a + b > 0 {
      near_shares_are_in_ratio(
        riders,
        visits.sum(visit => visit.ons + visit.offs),
        a,
        shares[one],
        b,
        shares[other],
      )
    }

    unfold are_fair(a, shares[one], b, shares[other])
  }
}
