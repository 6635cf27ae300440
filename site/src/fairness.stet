// What it means for a stretch's loads to put more of its discrepancy on the busy stops. This is
// only for proofs.
import ./visit { Visit }

// Of any two stops, the busier one's correction is at least as large, unless the bus ran empty
// between them.
pub spec fn favors_busier(start: Int, visits: [Visit], loads: [Int]) -> Bool {
  require loads.size == visits.size

  every busy in 0..visits.size {
    every quiet in 0..visits.size {
      ran_empty = any at in min(busy, quiet)..max(busy, quiet) { loads[at] == 0 }
      if visits[busy].taps() > visits[quiet].taps() and not ran_empty {
        moved(start, visits, loads, busy) >= moved(start, visits, loads, quiet)
      }
    }
  }
}

// How many riders the loads add or take off at a stop, beyond its taps.
spec fn moved(start: Int, visits: [Visit], loads: [Int], at: Int) -> Int {
  require 0 <= at < visits.size == loads.size

  arriving = if at == 0 { start } else { loads[at - 1] }
  (loads[at] - arriving - visits[at].ons + visits[at].offs).abs()
}

// Two fair parts that meet at an empty bus make a fair whole.
pub proof fn joining_keeps_fairness(start: Int, visits: [Visit], before: [Int], after: [Int]) {
  require before.size + after.size == visits.size and before.last() == some(0)
  require favors_busier(start, visits[..before.size], before)
  require favors_busier(0, visits[before.size..], after)
  claim favors_busier(start, visits, before + after)
}
