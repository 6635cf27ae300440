// What the guide can do to today. Each change is saved at once, and is one step of Undo.
import ./change { Change, apply }
import ./day { Tally }
import ./history
import ./modal
import ./route { Route }
import ./saved
import ./today
import ./visit { Riders }
import ./wall_clock

const double_tap_time = 500ms

type Move = by_head_count | by_next_stop(at: MonotonicTime)

// What moved the counter on. This lasts until the day's next change.
var last_move: Move? = none

pub fn forget_last_move() { @last_move = none }

pub fn tap(tally: Tally, by: i8) {
  history.record(saved.day.change(it => {
    was = copy it
    it.tap(tally, by)
    was
  }))
}

// Next stop is often pressed from habit after a head count, or twice as the bus jolts. Either would
// skip a stop.
pub fn depart() {
  saved.day.catch_up()
  match @last_move {
    some(:by_head_count) => {
      forget_last_move()
      modal.open(:moved_on)
    }
    some(:by_next_stop(at)) if Clock.monotonic() - at < double_tap_time => {}
    else => {
      make(:depart(wall_clock.now()))
      @last_move = :by_next_stop(Clock.monotonic())
    }
  }
}

pub fn depart_anyway() {
  if submit(:depart(wall_clock.now())) { @last_move = :by_next_stop(Clock.monotonic()) }
}

pub fn count_heads(stops_made: Size, riders: Riders) {
  closes_stop = stops_made > today.day.position()
  if submit(:count_heads(stops_made, riders, wall_clock.now())) and closes_stop {
    @last_move = :by_head_count
  }
}

pub fn remove_head_count(stops_made: Size) { submit(:remove_head_count(stops_made)) }

pub fn change_route(wanted: Route) { submit(:change_route(wanted)) }

// A form's change is for the day that it was filled in beside, so it's dropped if that has changed.
// This returns whether it was made.
fn submit(wanted: Change) -> ignorable Bool {
  is_current = not today.find_missed_change()
  if is_current { make(wanted) }
  modal.close()
  is_current
}

fn make(wanted: Change) {
  history.record(saved.day.change(it => apply(edit it, wanted)))
}
