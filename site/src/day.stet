// Everything that the guide has entered today. Corrections are never stored: they're worked out
// afresh from this, so the original taps can't be lost to one.
import json { Json }
import time { Date, TimeOfDay }
import ./route { Route }
import ./visit { Riders, Visit }

pub type Tally = ons | offs | left_behind

pub type DayId = Text

// A moment as the guide's clock showed it, so that it reads the same in any other time zone.
pub data LocalTime { date: Date, time: TimeOfDay }

pub type Day {
  pub readonly route: Route,
  // When the bus first pulled away, or until then when the day was started. The sample has none.
  pub readonly date: Date?,
  // The riders aboard before the first stop, which is the day's first head count.
  pub readonly opening: Riders,
  pub readonly past: List<Visit> = [],
  // The stop that the bus is at, or is coming to.
  pub readonly current: Visit = Visit {},
  // The sample, and a day that an earlier version saved, have none until they need one.
  pub readonly id: DayId? = none,
}
  // A count made before the doors shut would swallow the taps that followed it.
  claim @current.head_count is none
  // These cover any method that's added later, too.
  claim every method { keeps_the_record(old self, self) }
  claim every method except [tap] { keeps_open_taps(old self, self) }
  claim every method except [count_heads, remove_head_count] { keeps_head_counts(old self, self) }
  claim every method { old @id is none or @id == old @id }

pub Day is Json

// Every stop that the bus has left keeps its taps, its time and its place in the laps, and the
// counter moves on by one stop at most. Only the first departure can change the date.
pub spec fn keeps_the_record(before: Day, after: Day) -> Bool {
  before.past.size <= after.past.size <= before.past.size + 1
    and (after.date == before.date or is_first_departure(before, after))
    and after.is_sample() == before.is_sample()
    and (before.past.is_empty() or after.route.stops.size == before.route.stops.size)
    and every at, visit in before.past {
      after.past[at] == Visit { ..visit, head_count: after.past[at].head_count }
    }
}

spec fn is_first_departure(before: Day, after: Day) -> Bool {
  before.past.is_empty() and not after.past.is_empty()
}

// The date is right after a change that was made at `now`.
pub spec fn is_dated(before: Day, after: Day, now: LocalTime) -> Bool {
  takes_date = is_first_departure(before, after) and not before.is_sample()
  after.date == if takes_date { some(now.date) } else { before.date }
}

// The stop that the bus was at keeps its taps, and if the bus has moved on, the next has none yet.
pub spec fn keeps_open_taps(before: Day, after: Day) -> Bool {
  closed = after.past.get(before.past.size) else return after.current == before.current
  after.current == Visit {}
    and closed
      == Visit { ..before.current, head_count: closed.head_count, departed: closed.departed }
}

// No head count is changed or removed, and none is made up for a stop that the bus has just left.
spec fn keeps_head_counts(before: Day, after: Day) -> Bool {
  after.opening == before.opening and every at, visit in after.past {
    visit.head_count == if at < before.past.size { before.past[at].head_count } else { none }
  }
}

pub fn Day.new(route: Route, date: Date?, opening: Riders) -> Day {
  claim result.route == route and result.date == date and result.opening == opening
  claim result.past.is_empty() and result.current == Visit {}

  Day { route, date, opening }
}

pub fn Day.sample(route: Route, opening: Riders, past: [Visit]) -> Day {
  Day { route, date: none, opening, past }
}

pub fn Day.is_sample(self) -> Bool { @date is none }

pub fn Day.position(self) -> Size { @past.size }

pub fn Day.visits(self) -> List<Visit> { @past + [@current] }

pub fn Day.first_departure(self) -> TimeOfDay? { try (try @past.first()).departed }

pub fn Day.has_begun(self) -> Bool { not @past.is_empty() or @current != Visit {} }

pub fn Day.is_worth_keeping(self) -> Bool { @has_begun() and not @is_sample() }

// Gives the day this id, unless it has one.
pub fn Day.identify(edit self, id: DayId?) {
  claim identical(self, Day { ..old self, id: if old @id is none { id } else { old @id } })

  if @id is none { @id = id }
}

pub fn Day.tally(self, tally: Tally) -> Riders {
  match tally {
    :ons => @current.ons
    :offs => @current.offs
    :left_behind => @current.left_behind
  }
}

// Adds to a tally at the current stop, or takes a tap back. It does nothing past either limit.
pub fn Day.tap(edit self, tally: Tally, change: i8) {
  claim identical(self, Day { ..old self, current: @current })
  claim @tally(tally) == (Riders.of(old @tally(tally) + change) else old @tally(tally))
  claim every other: Tally { other == tally or @tally(other) == (old self).tally(other) }
  claim @current == match tally {
    :ons => Visit { ..old @current, ons: @tally(tally) }
    :offs => Visit { ..old @current, offs: @tally(tally) }
    :left_behind => Visit { ..old @current, left_behind: @tally(tally) }
  }

  riders = Riders.of(@tally(tally) + change) else return
  match tally {
    :ons => @current.ons = riders
    :offs => @current.offs = riders
    :left_behind => @current.left_behind = riders
  }
}

pub fn Day.depart(edit self, now: LocalTime) {
  claim @past == old @past + [Visit { ..old @current, departed: now.time }] and @current == Visit {}
  claim is_dated(old self, self, now)
  claim identical(self, Day { ..old self, date: @date, past: @past, current: @current })

  if @past.is_empty() and not @is_sample() { @date = now.date }
  @past.push(Visit { ..@current, departed: now.time })
  @current = Visit {}
}

// A head count is made between two stops, and is known by how many stops had been made by then.
// One that's made now comes after the current stop if that has taps, and otherwise before it.
pub fn Day.stops_made(self) -> Int {
  if @current == Visit {} { @past.size } else { @past.size + 1 }
}

pub fn Day.head_count(self, stops_made: Int) -> Riders? {
  // The claims below read the counts through this.
  claim if stops_made == 0 { result == some(@opening) }
  claim every at, visit in @past { stops_made != at + 1 or result == visit.head_count }
  claim if stops_made > @past.size { result is none }

  if stops_made == 0 { @opening } else { try (try @past.get(stops_made - 1)).head_count }
}

// A count that comes after the current stop also closes that stop.
pub fn Day.count_heads(edit self, stops_made: Int, riders: Riders, now: LocalTime) {
  require 0 <= stops_made <= @past.size + 1
  claim @head_count(stops_made) == some(riders)
  claim only_head_count_differs(old self, self, stops_made)
  claim @route == old @route and is_dated(old self, self, now)
  claim if stops_made <= old @past.size {
    @past.size == old @past.size
  } else {
    @past == old @past + [Visit { ..old @current, head_count: riders, departed: now.time }]
  }

  if stops_made > @past.size { @depart(now) }
  if stops_made == 0 { @opening = riders } else { @past[stops_made - 1].head_count = riders }
}

// The opening count can be changed, but not removed.
pub fn Day.remove_head_count(edit self, stops_made: Int) {
  require 1 <= stops_made <= @past.size
  claim @head_count(stops_made) is none
  claim only_head_count_differs(old self, self, stops_made)
  claim @route == old @route and @past.size == old @past.size

  @past[stops_made - 1].head_count = none
}

pub spec fn only_head_count_differs(before: Day, after: Day, stops_made: Int) -> Bool {
  (was, now) = (before.past + [before.current], after.past + [after.current])
  keeps_taps = was.size <= now.size and every at, visit in was {
    now[at].ons == visit.ons
      and now[at].offs == visit.offs
      and now[at].left_behind == visit.left_behind
  }

  keeps_counts = every other: Size {
    other == stops_made or after.head_count(other) == before.head_count(other)
  }

  keeps_taps and keeps_counts
}

// Once counting has begun, a stop that was added or removed would shift every lap's figures.
pub fn Day.can_take(self, route: Route) -> Bool {
  claim result
    == (route.stops.size == @route.stops.size or (@past.is_empty() and @current == Visit {}))

  route.stops.size == @route.stops.size or not @has_begun()
}

pub fn Day.change_route(edit self, route: Route) {
  require @can_take(route)
  claim identical(self, Day { ..old self, route })

  @route = route
}
