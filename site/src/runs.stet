// Chooses the few runs that pick up most. Taking the best run first won't do, since it may be in
// the way of two that are better together. A run is known by the position where it joins.
import ./pool { Call }
import ./run_sets { at_joining, best_joins_or_waits, is_best, pickups }

// Some runs, with how many they pick up, and how many were left at the calls where they join.
data RunSet { runs: List<Size> = [], pickups: Int = 0, at_joining: Int = 0 }

fn RunSet.merit(self) -> (Int, Int, Int) { (@pickups, -@runs.size, @at_joining) }

spec fn is_best_set(calls: [Call], reach: Int, spare: Int, from: Int, set: RunSet) -> Bool {
  is_best(calls, reach, spare, from, set.runs)
    and set.pickups == pickups(calls, set.runs)
    and set.at_joining == at_joining(calls, set.runs)
}

pub fn best_runs(calls: [Call], reach: Size, spare: Size) -> List<Size> {
  require reach >= 1
  claim is_best(calls, reach, spare, 0, result)

  var best = List.filled(calls.size + 1, RunSet {})
  for used in 0..spare {
    // Each pass has the best set from every position, with this many runs to spare.
    invariant every from, set in best { is_best_set(calls, reach, used, from, set) }

    best = with_another_run(calls, reach, used, best)
  }

  best[0].runs
}

// `fewer` has the best set from each position on. This gives the same with one more run to spare.
fn with_another_run(calls: [Call], reach: Size, spare: Size, fewer: [RunSet]) -> List<RunSet> {
  proved require reach >= 1 and fewer.size == calls.size + 1
  proved require every from, set in fewer { is_best_set(calls, reach, spare, from, set) }
  claim result.size == calls.size + 1
  claim every from, set in result { is_best_set(calls, reach, spare + 1, from, set) }

  var best = List.filled(calls.size + 1, RunSet {})
  for at in reverse 0..calls.size {
    invariant every from in at + 1..=calls.size {
      is_best_set(calls, reach, spare + 1, from, best[from])
    }

    rest = fewer[min(at + reach, calls.size)]
    joining = RunSet {
      runs: [at] + rest.runs,
      pickups: calls[at].pickups + rest.pickups,
      at_joining: calls[at].left_behind + rest.at_joining,
    }

    proof best_joins_or_waits(calls, reach, spare, at, rest.runs, best[at + 1].runs)

    // In a tie, joining here makes the first run earlier.
    best[at] = if joining.merit() >= best[at + 1].merit() { joining } else { best[at + 1] }
  }

  best
}
