// Where people were left behind, and what an extra bus could do about it.
import fields
import json { Json }
import ./day { Day }
import ./relief { ExtraBus }
import ./route { Route, Seats }
import ./visit { Riders }

pub type Reach = Int where it >= 1

// What the guide has said about the extra bus. It has as many seats as this one, unless they say.
pub data Assumptions { seats: Seats? = none, reach: Reach = 3 }
pub Assumptions is Json

// A run is never longer than a lap, so that two runs can't pick up the same people.
pub fn Assumptions.bus_for(self, on_route: Route) -> ExtraBus {
  claim result.reach <= on_route.stops.size

  ExtraBus { seats: @seats else on_route.seats, reach: min(@reach, on_route.stops.size) }
}

pub data StopDemand {
  key stop: Size,
  name: Text,
  // There's a number for each lap on which the bus has reached this stop.
  by_lap: List<Int>,
  left_behind: Int,
  // What an extra bus picks up in the day, if it joins here on every lap.
  pickups: Int,
}

pub StopDemand is fields.Fields

pub fn demand_by_stop(day: Day, bus: ExtraBus) -> List<StopDemand> {
  waiting = left_waiting(day)
  stops = day.route.stops.size
  List.filled_by(stops, stop => {
    var by_lap = List<Int>()
    for position in stop..waiting.size by stops { by_lap.push(waiting[position]) }
    StopDemand {
      stop,
      name: day.route.stops[stop],
      left_behind: by_lap.sum(),
      by_lap,
      pickups: relief.daily_pickups(waiting, stops, bus, stop),
    }
  })
}

pub data Advice {
  left_behind: Int,
  // The best stop to join at on every lap.
  stop: Size,
  daily_pickups: Int,
  // The best position to join at just once.
  run: Size,
  run_pickups: Int,
}

pub fn advise(day: Day, bus: ExtraBus) -> Advice? {
  spec curb = (day.past + [day.current]).map(visit => visit.left_behind)

  // There's advice whenever anyone was left behind, and never otherwise.
  claim (result is none) == curb.all(people => people == 0)
  claim if result is some(advice) {
    every stop in 0..day.route.stops.size {
      relief.daily_pickups(curb, day.route.stops.size, bus, stop) <= advice.daily_pickups
    }
  }

  claim if result is some(advice) {
    advice.daily_pickups == relief.daily_pickups(curb, day.route.stops.size, bus, advice.stop)
  }

  claim if result is some(advice) {
    advice.run < curb.size
      and advice.run_pickups == relief.pickups(curb, bus, advice.run)
      and every at in 0..curb.size { relief.pickups(curb, bus, at) <= advice.run_pickups }
  }

  waiting = left_waiting(day)
  stop = try relief.best_stop(waiting, day.route.stops.size, bus)
  run = try relief.best_run(waiting, bus)
  Advice {
    left_behind: waiting.sum(people => Int(people)),
    stop,
    daily_pickups: relief.daily_pickups(waiting, day.route.stops.size, bus, stop),
    run,
    run_pickups: relief.pickups(waiting, bus, run),
  }
}

fn left_waiting(day: Day) -> List<Riders> { day.visits().map(visit => visit.left_behind) }
