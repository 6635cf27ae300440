// Finds where an extra bus would pick up the most people who were left at the curb.
//
// The extra bus joins empty, just behind this one, and follows it for a few stops. At each it takes
// whoever was left, until its seats are full. In these functions, `waiting` has the number left
// behind at each position of the day.
import ./route { Seats }
import ./visit { Riders }

pub data ExtraBus { seats: Seats, reach: Size } where reach >= 1

// How many it picks up on one run from this position, which may go on into the next lap.
pub fn pickups(waiting: [Riders], bus: ExtraBus, position: Size) -> Int {
  require position < waiting.size
  claim min(waiting[position], bus.seats) <= result <= bus.seats
  claim result <= waiting[position..].sum(people => Int(people))

  passed = waiting[position..min(position + bus.reach, waiting.size)]
  min(passed.sum(people => Int(people)), bus.seats)
}

// How many it picks up in the day, if it joins at this stop on every lap.
pub fn daily_pickups(waiting: [Riders], stops: Size, bus: ExtraBus, stop: Size) -> Int {
  require stops >= 1
  claim result == range_list(0, waiting.size)
    .sum(position => if position % stops == stop { pickups(waiting, bus, position) } else { 0 })
  claim every at, people in waiting {
    if at % stops == stop and people > 0 { result > 0 }
  }

  var taken = 0
  for position in 0..waiting.size {
    invariant taken >= 0

    if position % stops == stop { taken += pickups(waiting, bus, position) }
  }

  taken
}

// The stop to join at on every lap, or none if nobody was left behind.
pub fn best_stop(waiting: [Riders], stops: Size, bus: ExtraBus) -> Size? {
  require stops >= 1
  claim if result is none { waiting.all(people => people == 0) }
  claim if result is some(best) {
    best < stops and every stop in 0..stops {
      daily_pickups(waiting, stops, bus, stop) <= daily_pickups(waiting, stops, bus, best)
    }
  }

  one_stop = ExtraBus { ..bus, reach: 1 }
  picked_up = List.filled_by(stops, stop => daily_pickups(waiting, stops, bus, stop))
  prove every at, people in waiting {
    if people > 0 { picked_up[at % stops] > 0 }
  }

  best_of(picked_up, List.filled_by(stops, stop => daily_pickups(waiting, stops, one_stop, stop)))
}

// The position to join at if only one run can be spared, or none if nobody was left behind.
pub fn best_run(waiting: [Riders], bus: ExtraBus) -> Size? {
  claim (result is none) == waiting.all(people => people == 0)
  claim if result is some(best) {
    best < waiting.size
      and every at in 0..waiting.size { pickups(waiting, bus, at) <= pickups(waiting, bus, best) }
  }

  picked_up = List.filled_by(waiting.size, at => pickups(waiting, bus, at))
  best_of(picked_up, waiting.map(people => Int(people)))
}

// A tie goes to the choice with more people at its first stop, so that the bus doesn't set out
// empty, and then to the earlier one.
fn best_of(picked_up: [Int], at_first_stop: [Int]) -> Size? {
  require picked_up.size == at_first_stop.size
  claim (result is none) == picked_up.all(people => people <= 0)
  claim if result is some(best) {
    best < picked_up.size and every people in picked_up { people <= picked_up[best] }
  }

  if picked_up.all(people => people <= 0) { return none }
  var best = 0
  for at, people in picked_up {
    if (people, at_first_stop[at]) > (picked_up[best], at_first_stop[best]) { best = at }
  }

  best
}
