// Shares out a whole number of riders in proportion to some weights, by largest remainder.

// Rounding has never put a lighter weight ahead of a heavier one.
pub spec fn favors_heavier(weights: [Int], shares: [Int]) -> Bool {
  require weights.size == shares.size

  every heavy in 0..weights.size {
    every light in 0..weights.size {
      if weights[heavy] > weights[light] { shares[heavy] >= shares[light] }
    }
  }
}

// How far a share falls short of its exact size, in units of 1 / weights.sum().
spec fn still_owed(riders: Int, weights: [Int], shares: [Int], at: Int) -> Int {
  require 0 <= at < weights.size == shares.size

  riders * weights[at] - shares[at] * weights.sum()
}

// Every share that was rounded up had a larger remainder than every one that wasn't, or had the
// same remainder and comes later.
pub spec fn rounds_by_remainder(riders: Int, weights: [Int], shares: [Int]) -> Bool {
  require weights.size == shares.size

  every up in 0..weights.size {
    every down in 0..weights.size {
      over = still_owed(riders, weights, shares, up)
      under = still_owed(riders, weights, shares, down)
      if over < 0 <= under {
        over + weights.sum() > under or (over + weights.sum() == under and up > down)
      }
    }
  }
}

pub fn share_out(riders: Int, weights: [Int]) -> List<Int> {
  require riders >= 0 and weights.all(weight => weight >= 0) and weights.sum() > 0
  claim result.size == weights.size and result.sum() == riders
  claim every share in result { share >= 0 }
  claim favors_heavier(weights, result)
  claim rounds_by_remainder(riders, weights, result)

  // Each share is its exact size, rounded up or down.
  claim every at in 0..weights.size {
    (result[at] * weights.sum() - riders * weights[at]).abs() < weights.sum()
  }

  // `owed` is how far each share falls short of its exact size, in units of 1 / whole.
  whole = weights.sum()
  var shares = List<Int>(), owed = List<Int>()
  for at, weight in weights {
    invariant shares.size == at and owed.size == at
    invariant every i in 0..at { owed[i] == riders * weights[i] - shares[i] * whole }
    invariant every i in 0..at { 0 <= owed[i] < whole and shares[i] >= 0 }
    invariant owed.sum() == riders * weights[..at].sum() - shares.sum() * whole

    shares.push(riders * weight / whole)
    owed.push(riders * weight % whole)
  }

  for given in shares.sum()..riders {
    invariant shares.size == weights.size == owed.size and shares.sum() == given
    invariant every i in 0..owed.size { owed[i] == riders * weights[i] - shares[i] * whole }
    invariant every i in 0..owed.size { -whole < owed[i] < whole and shares[i] >= 0 }
    invariant owed.sum() == (riders - given) * whole
    invariant favors_heavier(weights, shares)
    invariant rounds_by_remainder(riders, weights, shares)

    at = last_largest(owed)
    shares[at] += 1
    owed[at] -= whole
  }

  shares
}

fn last_largest(numbers: [Int]) -> Int {
  require not numbers.is_empty()
  claim 0 <= result < numbers.size
  claim every number in numbers { number <= numbers[result] }
  claim every later in result + 1..numbers.size { numbers[later] < numbers[result] }

  var best = 0
  for at, number in numbers {
    if number >= numbers[best] { best = at }
  }

  best
}
