import random
import ./advice
import ./day { Day }
import ./helpers { day_leaving, town }
import ./relief { ExtraBus }
import ./route { Route }

fn plan_of(days: [Day], bus: ExtraBus, spare: Spare) -> Plan? {
  plan_for(pool.pooled(days, bus), days[0].route.stops.size, bus.reach, spare)
}

fn joins(left: [Int], seats: Int, reach: Size, spare: Spare) -> List<Size> {
  found = plan_of([day_leaving(left)], ExtraBus { seats, reach }, spare) else return []
  found.runs.map(run => run.position)
}

test "the best single run gives way to two that are better together" {
  expect joins([4, 5, 5, 4], seats: 10, reach: 2, spare: 1) == [1]
  expect joins([4, 5, 5, 4], seats: 10, reach: 2, spare: 2) == [0, 2]
}

test "ties go to fewer runs, then to more at the joining calls, then to the earlier runs" {
  expect joins([0, 3, 3], seats: 10, reach: 2, spare: 12) == [1]
  expect joins([5, 0, 9], seats: 5, reach: 1, spare: 1) == [2]
  expect joins([5, 5, 5, 5], seats: 5, reach: 1, spare: 2) == [0, 1]
}

test "a run that's full still serves its stops, so no other can join there" {
  expect joins([9, 9], seats: 5, reach: 2, spare: 2) == [0]
}

test "a run's departures are the earliest and latest, in whatever order the days come" {
  days = each([20, 0, 5], [0, 20, 5]).map(late => day_leaving([1, 0], minutes_late: late))
  found = plan_of(days + [day_leaving([1])], ExtraBus { seats: 9, reach: 1 }, 1)
    else panic("some were left")
  span = found.runs[0].call.departures else panic("three of the days departed")
  expect (span.earliest.minute, span.latest.minute) == (0, 20)
}

expect plan_for([], 3, 1, 1) is none

// The rest is a plain model of README.md's rules, which tries every set of runs.
fn waiting_at(counted: Day, at: Int) -> Int { counted.visits().get(at)?.left_behind else 0 }

fn drive(counted: Day, bus: ExtraBus, from: Int) -> Int {
  var aboard = 0
  for at in from..from + bus.reach { aboard += min(waiting_at(counted, at), bus.seats - aboard) }
  aboard
}

fn pickups_by(days: [Day], bus: ExtraBus, set: [Int]) -> Int {
  set.sum(from => days.sum(counted => drive(counted, bus, from)))
}

fn left_at(days: [Day], set: [Int]) -> Int {
  set.sum(from => days.sum(counted => waiting_at(counted, from)))
}

fn shares_no_call(set: [Int], reach: Size) -> Bool {
  Set.of(set.flat_map(from => List.filled_by(reach, step => from + step))).size == set.size * reach
}

const longest_day = 8

test "the plan is the best of all the sets of runs, and has the best stop" {
  var rng = random.new(each(0..300))
  stops = 2 + rng.below(3)
  on_route = Route { ..town, stops: List.filled_by(stops, stop => "Stop {stop}") }
  var days = List<Day>()
  for _ in 0..=rng.below(3) {
    left = List.filled_by(1 + rng.below(longest_day), _ => max(rng.below(7) - 2, 0))
    days.push(day_leaving(left, on_route))
  }

  bus = ExtraBus { seats: 1 + rng.below(7), reach: 1 + rng.below(stops) }
  spare = Spare(1 + rng.below(5))
  positions = List.filled_by(longest_day, at => Int(at))
  found = plan_of(days, bus, spare)
  expect (found is none) == (left_at(days, positions) == 0)
  made = found else return

  sets = List
    .filled_by(1 << longest_day, bits => positions.filter(at => (bits >> at) & 1 == 1))
    .filter(set => set.size <= spare and shares_no_call(set, bus.reach))
  best = sets.min_by(set => (-pickups_by(days, bus, set), set.size, -left_at(days, set), copy set))
    else panic("the empty set is allowed")
  expect made.runs.map(run => Int(run.position)) == best
  expect made.pickups == pickups_by(days, bus, best)
    and made.left_behind == left_at(days, positions)
  for run in made.runs {
    expect run.call.pickups == pickups_by(days, bus, [run.position])
    expect run.call.days_helped == days.count(counted => drive(counted, bus, run.position) > 0)
  }

  laps = List.filled_by(stops, stop => positions.filter(at => at % stops == stop))
  every_lap = laps.min_by(set => (-pickups_by(days, bus, set), -left_at(days, set), set[0]))
    else panic("there are stops")
  expect (Int(made.stop), made.stop_pickups) == (every_lap[0], pickups_by(days, bus, every_lap))

  if days.size == 1 {
    own = advice.advise(days[0], bus)
    expect own?.stop == made.stop and (spare > 1 or own?.run == made.runs[0].position)
  }
}
