const two_stops = ExtraBus { seats: 10, reach: 2 }

test "nobody left behind needs no bus" {
  expect best_stop([0, 0, 0, 0], 3, two_stops) is none
  expect best_run([0, 0, 0, 0], two_stops) is none
  expect best_run([], two_stops) is none
}

test "two middling stops in a row beat the single worst one" {
  expect best_stop([7, 0, 0, 4, 4, 0], 6, two_stops) == 3
}

test "a run goes on into the next lap" {
  waiting: List<Riders> = [0, 3, 0, 4, 5, 0, 0, 0]
  expect [0, 1, 2, 3].map(stop => daily_pickups(waiting, 4, two_stops, stop)) == [8, 3, 4, 9]
  expect best_stop(waiting, 4, two_stops) == 3
}

test "a crowd too large for the seats counts for less than a steady queue" {
  waiting: List<Riders> = [30, 0, 6, 0, 0, 6]
  one_stop = ExtraBus { seats: 10, reach: 1 }
  expect best_stop(waiting, 3, one_stop) == 2
  expect best_run(waiting, one_stop) == 0
}

test "in a tie, the bus joins where people are waiting" {
  expect best_stop([0, 0, 5, 0], 4, two_stops) == 2
  expect best_run([0, 0, 5, 0, 0, 5], two_stops) == 2
}

test "in a tie, the longer queue wins even if both would fill the bus" {
  expect best_stop([1, 2], 2, ExtraBus { seats: 1, reach: 1 }) == 1
  expect best_stop([12, 0, 30, 0], 4, two_stops) == 2
  expect best_run([12, 0, 30, 0], two_stops) == 2
}

test "if the queues are as long too, the earlier stop wins" {
  expect best_stop([0, 4, 0, 0, 4, 0], 6, two_stops) == 1
}

type Few = Int where 0 <= it <= 6
type FewSeats = Int where 1 <= it <= 6
type Stops = Int where 2 <= it <= 5

// This drives the bus a stop at a time, and takes each person off the curb as they board.
test "the day's pickups match a bus that's driven round, and nobody boards twice" (
  crowd: List<Few>,
  stops: Stops,
  seats: FewSeats,
) {
  waiting = crowd.map(people => Riders(people))
  for reach in 1..=stops {
    for stop in 0..stops {
      var curb = crowd.map(people => Int(people)), free = 0, stops_left = 0
      for position in 0..curb.size {
        if position % stops == stop { (free, stops_left) = (seats, reach) }
        while stops_left > 0 and free > 0 and curb[position] > 0 {
          free -= 1
          curb[position] -= 1
        }

        stops_left -= 1
      }

      expect daily_pickups(waiting, stops, ExtraBus { seats, reach }, stop)
        == crowd.sum(people => Int(people)) - curb.sum()
    }
  }
}
