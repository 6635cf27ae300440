// What makes a set of runs allowed, and the best. This is only for proofs.
import ./pool { Call }

// There are no more runs than can be spared, they join from this position on, and each has served
// its last call before the next joins.
pub spec fn is_allowed(calls: [Call], reach: Int, spare: Int, from: Int, runs: [Size]) -> Bool {
  runs.size <= spare
    and (every at in runs { from <= at < calls.size })
    and every later in 0..runs.size {
      every earlier in 0..later { runs[earlier] + reach <= runs[later] }
    }
}

pub spec fn pickups(calls: [Call], runs: [Size]) -> Int {
  runs.sum(at => calls.get(at)?.pickups else 0)
}

pub spec fn at_joining(calls: [Call], runs: [Size]) -> Int {
  runs.sum(at => calls.get(at)?.left_behind else 0)
}

// More pickups come first, then fewer runs, and then more people at the joining calls.
pub spec fn merit(calls: [Call], runs: [Size]) -> (Int, Int, Int) {
  (pickups(calls, runs), -runs.size, at_joining(calls, runs))
}

// Where two sets first differ, this one has the earlier run.
spec fn is_no_later(runs: [Size], other: [Size]) -> Bool {
  if runs.is_empty() or other.is_empty() { return true }
  runs[0] < other[0] or (runs[0] == other[0] and is_no_later(runs[1..], other[1..]))
}

spec fn is_as_good(calls: [Call], runs: [Size], other: [Size]) -> Bool {
  merit(calls, runs) > merit(calls, other)
    or (merit(calls, runs) == merit(calls, other) and is_no_later(runs, other))
}

pub spec fn is_best(calls: [Call], reach: Int, spare: Int, from: Int, runs: [Size]) -> Bool {
  is_allowed(calls, reach, spare, from, runs) and every other: List<Size> {
    if is_allowed(calls, reach, spare, from, other) { is_as_good(calls, runs, other) }
  }
}

// The best set from a position either joins there and goes on with the best after that run, or is
// the best from the next position.
pub proof fn best_joins_or_waits(
  calls: [Call],
  reach: Int,
  spare: Int,
  at: Size,
  rest: [Size],
  waiting: [Size],
) {
  require reach >= 1 and at < calls.size
  require is_best(calls, reach, spare, min(at + reach, calls.size), rest)
  require is_best(calls, reach, spare + 1, at + 1, waiting)

  spec joining = [at] + rest
  spec chosen = if merit(calls, joining) >= merit(calls, waiting) { joining } else { waiting }
  claim is_best(calls, reach, spare + 1, at, chosen)

  prove every other: List<Size> {
    if is_allowed(calls, reach, spare + 1, at, other) { is_as_good(calls, chosen, other) }
  } by {
    // A set that joins here goes on no better than `rest`, and any other is no better than
    // `waiting`.
    if other.size > 0 and other[0] == at { prove is_as_good(calls, rest, other[1..]) }
  }
}
