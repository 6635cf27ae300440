// Chooses the few runs that pick up most. Taking the best run first won't do, since it may be in
// the way of two that are better together. A run is known by the position where it joins.
import ./pool { Call }
import ./run_sets { best_joins_or_waits, is_best, met, taken }

data Choice { runs: List<Size> = [], pickups: Int = 0, at_joining: Int = 0 }

fn Choice.merit(self) -> (Int, Int, Int) { (@pickups, -@runs.size, @at_joining) }

spec fn is_best_choice(calls: [Call], reach: Int, spare: Int, from: Int, choice: Choice) -> Bool {
  is_best(calls, reach, spare, from, choice.runs)
    and choice.pickups == taken(calls, choice.runs)
    and choice.at_joining == met(calls, choice.runs)
}

pub fn best_runs(calls: [Call], reach: Size, spare: Size) -> List<Size> {
  require reach >= 1
  claim is_best(calls, reach, spare, 0, result)

  var best = List.filled(calls.size + 1, Choice {})
  for used in 0..spare {
    // Each pass has the best choice from every position, with this many runs to spare.
    invariant every from, choice in best { is_best_choice(calls, reach, used, from, choice) }

    best = with_another_run(calls, reach, used, best)
  }

  best[0].runs
}

// `fewer` has the best choice from each position on. This gives the same with one more run to
// spare.
fn with_another_run(calls: [Call], reach: Size, spare: Size, fewer: [Choice]) -> List<Choice> {
  proved require reach >= 1 and fewer.size == calls.size + 1
  proved require every from, choice in fewer { is_best_choice(calls, reach, spare, from, choice) }
  claim result.size == calls.size + 1
  claim every from, choice in result { is_best_choice(calls, reach, spare + 1, from, choice) }

  var best = List.filled(calls.size + 1, Choice {})
  for at in reverse 0..calls.size {
    invariant every from in at + 1..=calls.size {
      is_best_choice(calls, reach, spare + 1, from, best[from])
    }

    rest = fewer[min(at + reach, calls.size)]
    joining = Choice {
      runs: [at] + rest.runs,
      pickups: calls[at].pickups + rest.pickups,
      at_joining: calls[at].left_behind + rest.at_joining,
    }

    proof best_joins_or_waits(calls, reach, spare, at, rest.runs, best[at + 1].runs)

    // In a tie, joining here makes the first run earlier.
    best[at] = if joining.merit() >= best[at + 1].merit() { joining } else { best[at + 1] }
  }

  best
}
