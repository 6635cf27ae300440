// What the page can do to the day under way, other than tap. It's data, so that one claim covers it
// all.
import time { TimeOfDay }
import ./day { Day, keeps_open_taps, keeps_the_record }
import ./route { Route }
import ./visit { Riders }

pub type Change =
  | depart(now: TimeOfDay)
  | count_heads(stops_made: Size, riders: Riders, now: TimeOfDay)
  | remove_head_count(stops_made: Size)
  | change_route(wanted: Route)

// Another tab may have altered the day since a change was asked for, so one that no longer fits is
// dropped. Returns the day as it was, for Undo.
pub fn apply(edit day: Day, change: Change) -> Day {
  claim identical(result, old day)
  claim keeps_the_record(old day, day) and keeps_open_taps(old day, day)
  claim if change is :count_heads(stops_made, riders, _) and stops_made <= old day.past.size + 1 {
    day.head_count(stops_made) == some(riders)
  }

  was = copy day
  match change {
    :depart(now) => day.depart(now)
    :count_heads(stops_made, riders, now) => if stops_made <= day.position() + 1 {
      day.count_heads(stops_made, riders, now)
    }
    :remove_head_count(stops_made) => if 1 <= stops_made <= day.position() {
      day.remove_head_count(stops_made)
    }
    :change_route(wanted) => if day.can_take(wanted) { day.change_route(wanted) }
  }

  was
}
