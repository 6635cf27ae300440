// Chooses the few runs that pick up most. Taking the best run first won't do, since it may be in
// the way of two that are better together.
import ./pool { Call }

// Some runs, each known by the position where it joins, with their totals.
data Choice { runs: List<Size> = [], pickups: Int = 0, at_joining: Int = 0 }

fn Choice.merit(self) -> (Int, Int, Int) { (@pickups, -@runs.size, @at_joining) }

pub fn best_runs(calls: [Call], reach: Size, spare: Size) -> List<Size> {
  require reach >= 1

  var best = List.filled(calls.size + 1, Choice {})
  for _ in 0..spare { best = with_another_run(calls, reach, best) }
  best[0].runs
}

// `fewer` has the best choice from each position on. This gives the same with one more run to
// spare.
fn with_another_run(calls: [Call], reach: Size, fewer: [Choice]) -> List<Choice> {
  var best = List.filled(calls.size + 1, Choice {})
  for at in reverse 0..calls.size {
    rest = fewer[min(at + reach, calls.size)]
    joining = Choice {
      runs: [at] + rest.runs,
      pickups: calls[at].pickups + rest.pickups,
      at_joining: calls[at].left_behind + rest.at_joining,
    }

    // In a tie, joining here makes the first run earlier.
    best[at] = if joining.merit() >= best[at + 1].merit() { joining } else { best[at + 1] }
  }

  best
}
