// What pooled calls say of the days that they came from. This is only for proofs.
import ./day { Day }
import ./plan { Spare, plan_for }
import ./pool { Call }
import ./relief { ExtraBus }
import ./run_sets { is_allowed, pickups }
import ./visit { Riders }

pub spec fn curb(counted: Day) -> List<Riders> {
  (counted.past + [counted.current]).map(visit => visit.left_behind)
}

pub spec fn left_all_day(counted: Day) -> Int { curb(counted).sum(people => Int(people)) }

// Nobody waits at a call that was never reached.
pub spec fn left_on(counted: Day, at: Size) -> Int {
  if at < curb(counted).size { Int(curb(counted)[at]) } else { 0 }
}

pub spec fn pickups_on(counted: Day, bus: ExtraBus, at: Size) -> Int {
  if at < curb(counted).size {
    relief.aboard_after(curb(counted), bus.seats, at, bus.reach)
  } else {
    0
  }
}

pub spec fn is_pool(calls: [Call], days: [Day], bus: ExtraBus) -> Bool {
  (every counted in days { counted.past.size < calls.size })
    and calls.sum(call => call.left_behind) == days.sum(counted => left_all_day(counted))
    and every at, call in calls {
      call.left_behind == days.sum(counted => left_on(counted, at))
        and call.pickups == days.sum(counted => pickups_on(counted, bus, at))
        and call.days_helped == days.count(counted => pickups_on(counted, bus, at) > 0)
    }
}

// Adding today to the kept days' calls is as good as pooling them all.
pub proof fn adding_a_day(calls: [Call], days: [Day], counted: Day, bus: ExtraBus) {
  require is_pool(calls, days, bus)
  claim is_pool(pool.with_day(calls, counted, bus), days + [counted], bus)

  spec after = pool.with_day(calls, counted, bus)
  totals_add(calls, curb(counted), after, after.size)
}

proof fn totals_add(before: [Call], waiting: [Riders], after: [Call], count: Int) {
  require 0 <= count <= after.size
  require every at, call in after {
    call.left_behind == (before.get(at)?.left_behind else 0) + (waiting.get(at) else 0)
  }

  decreases count
  claim after[..count].sum(call => call.left_behind)
    == before[..min(count, before.size)].sum(call => call.left_behind)
      + waiting[..min(count, waiting.size)].sum(people => Int(people))

  if count > 0 { totals_add(before, waiting, after, count - 1) }
}

// The plan counts everyone who was left, and never picks up more than that.
pub proof fn nobody_is_picked_up_twice(
  calls: [Call],
  days: [Day],
  bus: ExtraBus,
  stops: Size,
  spare: Spare,
) {
  require is_pool(calls, days, bus) and stops >= 1
  claim if plan_for(calls, stops, bus.reach, spare) is some(made) {
    made.pickups <= made.left_behind
      and made.left_behind == days.sum(counted => left_all_day(counted))
  }

  if plan_for(calls, stops, bus.reach, spare) is some(made) {
    spec runs = made.runs.map(run => run.position)
    days_give_no_more(calls, days, bus, spare, runs)
    prove pickups(calls, runs) == runs.sum(at => days.sum(counted => pickups_on(counted, bus, at)))
  }
}

proof fn days_give_no_more(calls: [Call], days: [Day], bus: ExtraBus, spare: Int, runs: [Size]) {
  require is_allowed(calls, bus.reach, spare, 0, runs)
  claim runs.sum(at => days.sum(counted => pickups_on(counted, bus, at)))
    <= days.sum(counted => left_all_day(counted))

  if days.size > 0 {
    days_give_no_more(calls, days[1..], bus, spare, runs)
    day_gives_no_more(calls, days[0], bus, spare, 0, runs)
  }
}

proof fn day_gives_no_more(
  calls: [Call],
  counted: Day,
  bus: ExtraBus,
  spare: Int,
  from: Int,
  runs: [Size],
) {
  require from >= 0 and is_allowed(calls, bus.reach, spare, from, runs)
  decreases runs.size

  spec waiting = curb(counted)
  claim runs.sum(at => pickups_on(counted, bus, at))
    <= waiting[min(from, waiting.size)..].sum(people => Int(people))

  if runs.size > 0 {
    day_gives_no_more(calls, counted, bus, spare, runs[0] + bus.reach, runs[1..])
    if runs[0] < waiting.size {
      relief.driving_adds_up(waiting, bus.seats, runs[0], bus.reach)
    }
  }
}
