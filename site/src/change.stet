// What the page can do to the day under way, other than tap. It's data, so that one claim covers it
// all.
import ./day {
  Day, LocalTime, is_dated, keeps_open_taps, keeps_the_record, only_head_count_differs,
}
import ./route { Route }
import ./visit { Riders, Visit }

pub type Change =
  | depart(now: LocalTime)
  | count_heads(stops_made: Size, riders: Riders, now: LocalTime)
  | remove_head_count(stops_made: Size)
  | change_route(wanted: Route)

// Another tab may have altered the day since a change was asked for, so one that no longer fits is
// dropped. Returns the day as it was, for Undo.
pub fn apply(edit day: Day, change: Change) -> Day {
  claim identical(result, old day)
  claim keeps_the_record(old day, day) and keeps_open_taps(old day, day)

  // A change that fits is made, and does nothing else.
  spec before = old day
  claim match change {
    :depart(now) => day.past == before.past + [Visit { ..before.current, departed: now.time }]
      and day.opening == before.opening
    :count_heads(stops_made, riders, _) => if stops_made <= before.past.size + 1 {
      day.head_count(stops_made) == some(riders)
        and only_head_count_differs(before, day, stops_made)
        and day.past.size == max(before.past.size, stops_made)
    } else {
      identical(day, before)
    }
    :remove_head_count(stops_made) => if 1 <= stops_made <= before.past.size {
      day.head_count(stops_made) is none
        and only_head_count_differs(before, day, stops_made)
        and day.past.size == before.past.size
    } else {
      identical(day, before)
    }
    :change_route(_) => day.past == before.past and day.opening == before.opening
  }

  claim match change {
    :depart(now) | :count_heads(_, _, now) => is_dated(before, day, now)
    :remove_head_count(_) | :change_route(_) => day.date == before.date
  }

  claim day.route
    == if change is :change_route(wanted) and before.can_take(wanted) {
      wanted
    } else {
      before.route
    }

  was = copy day
  match change {
    :depart(now) => day.depart(now)
    :count_heads(stops_made, riders, now) => if stops_made <= day.position() + 1 {
      day.count_heads(stops_made, riders, now)
    }
    :remove_head_count(stops_made) => if 1 <= stops_made <= day.position() {
      day.remove_head_count(stops_made)
    }
    :change_route(wanted) => if day.can_take(wanted) { day.change_route(wanted) }
  }

  was
}
