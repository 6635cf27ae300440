// A made-up day for the first screen. Its guide tends to miss people getting off, so the taps drift
// up.
import time { TimeOfDay }
import ./day { Day }
import ./route { Route }
import ./visit { Riders, Visit }

const harbor_loop = Route {
  name: "Harbor Loop",
  stops: [
    "Central Station", "Old Market", "Cathedral", "Art Museum", "Botanic Garden", "Castle Hill",
    "Lookout Point", "Aquarium", "Ferry Pier", "Opera House",
  ],
  seats: 48,
}

// Each of these has a row for each lap.
const ons: List<List<Riders>> = [
  [11, 7, 11, 5, 2, 6, 2, 4, 5, 2],
  [15, 10, 21, 7, 4, 9, 3, 7, 9, 4],
  [23, 11, 11, 8, 3, 12, 4, 9, 21, 6],
  [26, 6, 10, 8, 6, 17, 5, 11, 24, 5],
  [22, 6, 9, 6, 5, 14, 5, 9],
]

const offs: List<List<Riders>> = [
  [2, 1, 4, 4, 4, 12, 4, 6, 6, 3],
  [5, 1, 7, 6, 7, 16, 6, 10, 9, 6],
  [9, 4, 10, 8, 6, 20, 7, 11, 9, 10],
  [15, 6, 10, 8, 6, 21, 9, 13, 10, 12],
  [17, 3, 9, 6, 6, 20, 5, 11],
]

const left_behind: List<List<Riders>> = [
  [0, 0, 0, 0, 0, 0, 0, 0, 0, 0],
  [0, 0, 0, 2, 0, 0, 0, 0, 0, 0],
  [0, 4, 12, 5, 0, 0, 0, 0, 0, 0],
  [2, 11, 15, 8, 0, 0, 0, 0, 8, 0],
  [0, 9, 12, 3, 0, 0, 0, 0],
]

// These are a position, and the riders who were counted after it.
const head_counts: List<(Int, Riders)> = [(6, 20), (13, 48), (21, 48), (27, 31), (36, 38), (44, 45)]

const first_departure = TimeOfDay { hour: 9, minute: 0, second: 0, ms: 0 }
const time_between_stops = 7m

pub fn sample_day() -> Day {
  var past = List<Visit>()
  for lap, row in ons {
    for stop, riders in row {
      position = past.size
      past.push(Visit {
        ons: riders,
        offs: offs[lap][stop],
        left_behind: left_behind[lap][stop],
        head_count: head_counts.first_where(count => count.0 == position).map(count => count.1),
        departed: first_departure.plus(time_between_stops * position),
      })
    }
  }

  Day.sample(harbor_loop, 6, past)
}
