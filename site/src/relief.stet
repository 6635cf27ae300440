// Finds where an extra bus would pick up the most people who were left at the curb.
//
// The extra bus joins empty, just behind this one, and follows it for a few stops. At each it takes
// whoever was left, until its seats are full. In these functions, `waiting` has the number left
// behind at each position of the day.
import ./route { Seats }
import ./visit { Riders }

pub data ExtraBus { seats: Seats, reach: Size } where reach >= 1

// The riders on an extra bus that joined at this position, once it has been driven to some stops.
pub spec fn aboard_after(waiting: [Riders], seats: Int, position: Int, stops_served: Int) -> Int {
  require position >= 0 and stops_served >= 0
  decreases stops_served

  if stops_served == 0 { return 0 }
  aboard = aboard_after(waiting, seats, position, stops_served - 1)
  at = position + stops_served - 1
  at_the_curb = if at < waiting.size { waiting[at] } else { 0 }
  aboard + min(at_the_curb, seats - aboard)
}

pub proof fn driving_adds_up(waiting: [Riders], seats: Int, position: Int, stops_served: Int) {
  require 0 <= position < waiting.size and stops_served >= 0 and seats >= 0
  decreases stops_served

  spec passed = waiting[position..min(position + stops_served, waiting.size)]
  claim aboard_after(waiting, seats, position, stops_served)
    == min(passed.sum(people => Int(people)), seats)

  if stops_served > 0 { driving_adds_up(waiting, seats, position, stops_served - 1) }
}

// How many it picks up on one run from this position, which may go on into the next lap.
pub fn pickups(waiting: [Riders], bus: ExtraBus, position: Size) -> Int {
  require position < waiting.size
  claim result == aboard_after(waiting, bus.seats, position, bus.reach)
  claim min(waiting[position], bus.seats) <= result <= bus.seats
  claim result <= waiting[position..].sum(people => Int(people))

  proof driving_adds_up(waiting, bus.seats, position, bus.reach)
  passed = waiting[position..min(position + bus.reach, waiting.size)]
  min(passed.sum(people => Int(people)), bus.seats)
}

// How many it picks up in the day, if it joins at this stop on every lap.
pub fn daily_pickups(waiting: [Riders], stops: Size, bus: ExtraBus, stop: Size) -> Int {
  require stops >= 1
  claim result == range_list(0, waiting.size)
    .sum(position => if position % stops == stop { pickups(waiting, bus, position) } else { 0 })
  claim every at, people in waiting {
    if at % stops == stop and people > 0 { result > 0 }
  }

  claim every at in 0..waiting.size {
    if at % stops == stop { result >= pickups(waiting, bus, at) }
  }

  // If a run is over before the next begins, it never takes more people than were left.
  claim if bus.reach <= stops { result <= waiting.sum(people => Int(people)) }

  var taken = 0
  spec var served = 0   // The runs so far have only been to the positions before this.
  spec var latest = -1  // This is where the last of them joined.
  for position in 0..waiting.size {
    invariant 0 <= served <= waiting.size and latest < position
    invariant served == 0
      or (latest >= 0 and latest % stops == stop and served <= latest + bus.reach)
    invariant if bus.reach <= stops { taken <= waiting[..served].sum(people => Int(people)) }

    if position % stops == stop {
      prove if served > 0 { latest + stops <= position }
      taken += pickups(waiting, bus, position)
      spec served = min(position + bus.reach, waiting.size)
      spec latest = position
    }
  }

  taken
}

// How many were left at this stop in the whole day.
pub spec fn left_at(waiting: [Riders], stops: Int, stop: Int) -> Int {
  require stops >= 1

  range_list(0, waiting.size).sum(at => if at % stops == stop { Int(waiting[at]) } else { 0 })
}

// Every position belongs to just one stop.
pub proof fn stops_add_up(waiting: [Riders], stops: Int) {
  require stops >= 1
  claim range_list(0, stops).sum(stop => left_at(waiting, stops, stop))
    == waiting.sum(people => Int(people))

  first_stops_add_up(waiting, stops, stops)
}

proof fn first_stops_add_up(waiting: [Riders], stops: Int, count: Int) {
  require 0 <= count <= stops and stops >= 1
  decreases count
  claim range_list(0, count).sum(stop => left_at(waiting, stops, stop))
    == range_list(0, waiting.size).sum(at => if at % stops < count { Int(waiting[at]) } else { 0 })

  if count > 0 { first_stops_add_up(waiting, stops, count - 1) }
}

// How many were left at this stop on each lap that has reached it.
pub fn left_by_lap(waiting: [Riders], stops: Size, stop: Size) -> List<Int> {
  require stop < stops
  claim (result.size - 1) * stops + stop < waiting.size <= result.size * stops + stop
  claim every lap, people in result {
    lap * stops + stop < waiting.size and people == waiting[lap * stops + stop]
  }

  claim result.sum() == left_at(waiting, stops, stop)

  var found = List<Int>()
  for position in 0..waiting.size {
    invariant (found.size - 1) * stops + stop < position <= found.size * stops + stop
    invariant found.sum()
      == range_list(0, position).sum(at => if at % stops == stop { Int(waiting[at]) } else { 0 })

    if position % stops == stop { found.push(waiting[position]) }
  }

  found
}

// The stop to join at on every lap, or none if nobody was left behind.
pub fn best_stop(waiting: [Riders], stops: Size, bus: ExtraBus) -> Size? {
  require stops >= 1
  claim if result is none { waiting.all(people => people == 0) }
  claim if result is some(best) {
    best < stops and every stop in 0..stops {
      daily_pickups(waiting, stops, bus, stop) <= daily_pickups(waiting, stops, bus, best)
    }
  }

  // In a tie, it's the stop where more were left all day, and then the earlier one.
  claim if result is some(best) {
    every stop in 0..stops {
      if daily_pickups(waiting, stops, bus, stop) == daily_pickups(waiting, stops, bus, best) {
        left_at(waiting, stops, stop) < left_at(waiting, stops, best)
          or (left_at(waiting, stops, stop) == left_at(waiting, stops, best) and best <= stop)
      }
    }
  }

  picked_up = List.filled_by(stops, stop => daily_pickups(waiting, stops, bus, stop))
  prove every at, people in waiting {
    if people > 0 { picked_up[at % stops] > 0 }
  }

  best_of(picked_up, List.filled_by(stops, stop => left_by_lap(waiting, stops, stop).sum()))
}

// The position to join at if only one run can be spared, or none if nobody was left behind.
pub fn best_run(waiting: [Riders], bus: ExtraBus) -> Size? {
  claim (result is none) == waiting.all(people => people == 0)
  claim if result is some(best) {
    best < waiting.size
      and every at in 0..waiting.size { pickups(waiting, bus, at) <= pickups(waiting, bus, best) }
  }

  // In a tie, it's where more were left, and then the earlier run.
  claim if result is some(best) {
    best < waiting.size and every at in 0..waiting.size {
      if pickups(waiting, bus, at) == pickups(waiting, bus, best) {
        waiting[at] < waiting[best] or (waiting[at] == waiting[best] and best <= at)
      }
    }
  }

  picked_up = List.filled_by(waiting.size, at => pickups(waiting, bus, at))
  best_of(picked_up, waiting.map(people => Int(people)))
}

// A tie goes to the choice with more people at its first stop, so that the bus doesn't set out
// empty, and then to the earlier one.
pub fn best_of(picked_up: [Int], at_first_stop: [Int]) -> Size? {
  require picked_up.size == at_first_stop.size
  claim (result is none) == picked_up.all(people => people <= 0)
  claim if result is some(best) {
    best < picked_up.size and every people in picked_up { people <= picked_up[best] }
  }

  claim if result is some(best) {
    best < picked_up.size and every at, people in picked_up {
      if people == picked_up[best] {
        at_first_stop[at] < at_first_stop[best]
          or (at_first_stop[at] == at_first_stop[best] and best <= at)
      }
    }
  }

  if picked_up.all(people => people <= 0) { return none }
  var best = 0
  for at, people in picked_up {
    if (people, at_first_stop[at]) > (picked_up[best], at_first_stop[best]) { best = at }
  }

  best
}
