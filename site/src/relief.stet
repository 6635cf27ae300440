// Finds where an extra bus would pick up the most people who were left at the curb.
//
// The extra bus joins empty, just behind this one, and follows it for a few stops. At each it takes
// whoever was left, until its seats are full. In these functions, `waiting` has the number left
// behind at each position of the day.

pub data ExtraBus { seats: Size, reach: Size } where reach >= 1

// How many it picks up on one run from this position, which may go on into the next lap.
pub fn pickups(waiting: [Int], bus: ExtraBus, position: Size) -> Int {
  require position < waiting.size
  claim result <= bus.seats
  claim if waiting.all(people => people >= 0) { 0 <= result <= waiting[position..].sum() }

  min(waiting[position..min(position + bus.reach, waiting.size)].sum(), bus.seats)
}

// How many it picks up in the day, if it joins at this stop on every lap.
pub fn daily_pickups(waiting: [Int], stops: Size, bus: ExtraBus, stop: Size) -> Int {
  require stops >= 1
  claim result == range_list(0, waiting.size)
    .sum(position => if position % stops == stop { pickups(waiting, bus, position) } else { 0 })

  var taken = 0
  for position in 0..waiting.size {
    if position % stops == stop { taken += pickups(waiting, bus, position) }
  }

  taken
}

// The stop to join at on every lap, or none if nobody would be picked up.
pub fn best_stop(waiting: [Int], stops: Size, bus: ExtraBus) -> Size? {
  require stops >= 1
  claim (result is none) == every stop in 0..stops { daily_pickups(waiting, stops, bus, stop) <= 0 }
  claim if result is some(best) {
    best < stops and every stop in 0..stops {
      daily_pickups(waiting, stops, bus, stop) <= daily_pickups(waiting, stops, bus, best)
    }
  }

  one_stop = ExtraBus { ..bus, reach: 1 }
  best_of(
    List.filled_by(stops, stop => daily_pickups(waiting, stops, bus, stop)),
    List.filled_by(stops, stop => daily_pickups(waiting, stops, one_stop, stop)),
  )
}

// The position to join at if only one run can be spared, or none if nobody would be picked up.
pub fn best_run(waiting: [Int], bus: ExtraBus) -> Size? {
  claim (result is none) == every at in 0..waiting.size { pickups(waiting, bus, at) <= 0 }
  claim if result is some(best) {
    best < waiting.size
      and every at in 0..waiting.size { pickups(waiting, bus, at) <= pickups(waiting, bus, best) }
  }

  best_of(List.filled_by(waiting.size, at => pickups(waiting, bus, at)), waiting)
}

// A tie goes to the choice with more people at its first stop, so that the bus doesn't set out
// empty, and then to the earlier one.
fn best_of(picked_up: [Int], at_first_stop: [Int]) -> Size? {
  require picked_up.size == at_first_stop.size
  claim (result is none) == picked_up.all(people => people <= 0)
  claim if result is some(best) {
    best < picked_up.size and every people in picked_up { people <= picked_up[best] }
  }

  if picked_up.all(people => people <= 0) { return none }
  var best = 0
  for at, people in picked_up {
    if (people, at_first_stop[at]) > (picked_up[best], at_first_stop[best]) { best = at }
  }

  best
}
