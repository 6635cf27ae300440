// Where people were left behind, and what an extra bus could do about it.
import fields
import json { Json }
import ./day { Day }
import ./relief { ExtraBus }
import ./route { Route, Seats }
import ./visit { left_waiting }

pub type Reach = Int where it >= 1

// What the guide has said about the extra bus. It has as many seats as this one, unless they say.
pub data Assumptions { seats: Seats? = none, reach: Reach = 3 }
pub Assumptions is Json

// A run is never longer than a lap, so that two runs can't pick up the same people.
pub fn Assumptions.bus_for(self, on_route: Route) -> ExtraBus {
  claim result.reach == min(@reach, on_route.stops.size)
  claim result.seats == (@seats else on_route.seats)

  ExtraBus { seats: @seats else on_route.seats, reach: min(@reach, on_route.stops.size) }
}

pub data StopDemand {
  key stop: Size,
  name: Text,
  // There's a number for each lap on which the bus has reached this stop.
  by_lap: List<Int>,
  left_behind: Int,
  // What an extra bus picks up in the day, if it joins here on every lap.
  pickups: Int,
}

pub StopDemand is fields.Fields

pub fn demand_by_stop(day: Day, bus: ExtraBus) -> List<StopDemand> {
  spec visits = day.past + [day.current]
  spec curb = visits.map(visit => visit.left_behind)
  spec lap_size = day.route.stops.size
  claim result.size == lap_size
  claim every at, row in result {
    row.stop == at
      and row.name == day.route.stops[at]
      and row.left_behind == row.by_lap.sum()
      and row.left_behind == relief.left_at(curb, lap_size, at)
      and row.pickups == relief.daily_pickups(curb, lap_size, bus, at)
  }

  // There's a cell for each call that the bus has made, and no other, with those who were left
  // there.
  claim every at, row in result {
    (row.by_lap.size - 1) * lap_size + at < visits.size <= row.by_lap.size * lap_size + at
  }

  claim every at, row in result {
    every lap, people in row.by_lap {
      lap * lap_size + at < visits.size and people == visits[lap * lap_size + at].left_behind
    }
  }

  // So nobody is missed, or counted twice.
  claim result.sum(row => row.left_behind) == visits.sum(visit => Int(visit.left_behind))

  proof relief.stops_add_up(curb, lap_size)
  waiting = left_waiting(day.visits())
  stops = day.route.stops.size
  List.filled_by(stops, stop => {
    by_lap = relief.left_by_lap(waiting, stops, stop)
    StopDemand {
      stop,
      name: day.route.stops[stop],
      left_behind: by_lap.sum(),
      by_lap,
      pickups: relief.daily_pickups(waiting, stops, bus, stop),
    }
  })
}

pub data Advice {
  left_behind: Int,
  // The best stop to join at on every lap.
  stop: Size,
  daily_pickups: Int,
  // The best position to join at just once.
  run: Size,
  run_pickups: Int,
}

pub fn advise(day: Day, bus: ExtraBus) -> Advice? {
  spec curb = (day.past + [day.current]).map(visit => visit.left_behind)

  // There's advice whenever anyone was left behind, and never otherwise.
  claim (result is none) == curb.all(people => people == 0)
  claim if result is some(advice) {
    every stop in 0..day.route.stops.size {
      relief.daily_pickups(curb, day.route.stops.size, bus, stop) <= advice.daily_pickups
    }
  }

  claim if result is some(advice) {
    advice.daily_pickups == relief.daily_pickups(curb, day.route.stops.size, bus, advice.stop)
  }

  claim if result is some(advice) {
    advice.run < curb.size
      and advice.run_pickups == relief.pickups(curb, bus, advice.run)
      and every at in 0..curb.size { relief.pickups(curb, bus, at) <= advice.run_pickups }
  }

  claim if result is some(advice) {
    advice.stop < day.route.stops.size
      and advice.stop == relief.best_stop(curb, day.route.stops.size, bus)
      and advice.run == relief.best_run(curb, bus)
  }

  // The total is everyone who was left, and the bus picks up some of them, but never more.
  claim if result is some(advice) {
    advice.left_behind == (day.past + [day.current]).sum(visit => Int(visit.left_behind))
      and 1 <= advice.run_pickups <= advice.daily_pickups
      and (bus.reach > day.route.stops.size or advice.daily_pickups <= advice.left_behind)
  }

  waiting = left_waiting(day.visits())
  stop = try relief.best_stop(waiting, day.route.stops.size, bus)
  run = try relief.best_run(waiting, bus)
  prove relief.daily_pickups(waiting, day.route.stops.size, bus, run % day.route.stops.size)
    >= relief.pickups(waiting, bus, run)
  Advice {
    left_behind: waiting.sum(people => Int(people)),
    stop,
    daily_pickups: relief.daily_pickups(waiting, day.route.stops.size, bus, stop),
    run,
    run_pickups: relief.pickups(waiting, bus, run),
  }
}
