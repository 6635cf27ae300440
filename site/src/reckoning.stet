// What a stretch's taps say by themselves, and how far some loads depart from that. This is only
// for proofs, and takes nothing from the code that it judges.
import ./visit { Riders, Visit }

pub spec fn net_taps(visits: [Visit]) -> Int { visits.sum(visit => visit.ons - visit.offs) }

// The load on leaving a stop, counting on from the start of the stretch.
pub spec fn counting_on(start: Int, visits: [Visit], at: Int) -> Int {
  require 0 <= at < visits.size

  start + net_taps(visits[..at + 1])
}

// How many more riders the head count found than the taps say. It's 0 with no head count.
pub spec fn gap(start: Int, visits: [Visit], end: Riders?) -> Int {
  if end is some(counted) { counted - start - net_taps(visits) } else { 0 }
}

// The taps give two loads for a stop: one by counting on from the start, and one by counting back
// from the head count at the end. This is the lower.
pub spec fn lower_reckoning(start: Int, visits: [Visit], end: Riders?, at: Int) -> Int {
  require 0 <= at < visits.size

  counting_on(start, visits, at) + min(gap(start, visits, end), 0)
}

// The riders that some loads add at a stop, beyond its taps. It's negative if they take some off.
pub spec fn fix(start: Int, visits: [Visit], loads: [Int], at: Int) -> Int {
  require 0 <= at < visits.size == loads.size

  arriving = if at == 0 { start } else { loads[at - 1] }
  loads[at] - arriving - visits[at].ons + visits[at].offs
}

pub spec fn fixes(start: Int, visits: [Visit], loads: [Int]) -> [Int] {
  require visits.size == loads.size

  range_list(0, visits.size).map(at => fix(start, visits, loads, at))
}

// Riders added and riders taken off both count, so that they don't cancel out.
pub spec fn riders_moved(changes: [Int]) -> Int { changes.sum(change => change.abs()) }
