// The day as the page has it: saved after every change, and with each change one step of Undo.
import browser
import page
import ./change { Change, apply }
import ./day { Day, DayId, LocalTime, Tally }
import ./history
import ./label { Label, labels }
import ./modal
import ./report
import ./route { Route }
import ./saved
import ./shown
import ./spreadsheet
import ./visit { Riders }
import ./wall_clock

const double_tap_time = 500ms

type Move = by_head_count | by_next_stop(at: MonotonicTime)

// What moved the counter on. This lasts until the day's next change.
var last_move: Move? = none

// What this tab had counted and not saved, each time that another tab's day took its place.
pub var set_aside = List<Day>()

pub live today = saved.day.value
pub live entries = report.entries(@today)
pub live is_unreadable = saved.day.is_unreadable
pub live is_unsaved = saved.day.is_unsaved
pub live stop_labels = labels(@today.route)

// The kept days depend on today only through this, so a tap doesn't work them out again.
pub live today_id = @today.id

pub fn label_at(position: Size) -> Label { @stop_labels[@today.route.stop_at(position)] }

// Undoing across another tab's change would erase that change, so the history starts over.
pub fn follow_other_tab() {
  history.clear()
  modal.close_if_about_stops()
  notice_change()
}

pub fn give_way(unsaved: Day?) {
  if unsaved is some(lost) { @set_aside.push(lost) }
  follow_other_tab()
}

pub fn drop_set_aside() { _ = @set_aside.remove(0) }

// This follows every change to the day, whichever tab made it.
pub fn notice_change() {
  @last_move = none
  shown.drop_lost_pick()
}

fn make(wanted: Change) {
  history.record(saved.day.change(it => apply(edit it, wanted)))
}

// Brings today up to date, and returns whether this tab had missed another's change to it.
pub fn find_missed_change() -> Bool {
  seen = copy @today
  saved.day.catch_up()
  @today != seen
}

// A form's change is for the day that it was filled in beside, so it's dropped if that has changed.
// This returns whether it was made.
fn submit(wanted: Change) -> ignorable Bool {
  is_current = not find_missed_change()
  if is_current { make(wanted) }
  modal.close()
  is_current
}

pub fn tap(tally: Tally, by: i8) {
  history.record(saved.day.change(it => {
    was = copy it
    it.tap(tally, by)
    was
  }))
}

// Next stop is often pressed from habit after a head count, or twice as the bus jolts. Either would
// skip a stop.
pub fn depart() {
  saved.day.catch_up()
  match @last_move {
    some(:by_head_count) => {
      @last_move = none
      modal.open(:moved_on)
    }
    some(:by_next_stop(at)) if Clock.monotonic() - at < double_tap_time => {}
    else => {
      make(:depart(wall_clock.now()))
      @last_move = :by_next_stop(Clock.monotonic())
    }
  }
}

pub fn depart_anyway() {
  if submit(:depart(wall_clock.now())) { @last_move = :by_next_stop(Clock.monotonic()) }
}

pub fn count_heads(stops_made: Size, riders: Riders) {
  closes_stop = stops_made > @today.position()
  if submit(:count_heads(stops_made, riders, wall_clock.now())) and closes_stop {
    @last_move = :by_head_count
  }
}

pub fn remove_head_count(stops_made: Size) { submit(:remove_head_count(stops_made)) }

pub fn identify_today() -> ignorable DayId {
  fresh: DayId = page.uuid()
  saved.day.change(it => it.identify(fresh))
  @today_id else panic("it has just been given one")
}

pub fn change_route(wanted: Route) { submit(:change_route(wanted)) }

pub fn download() {
  saved.day.catch_up()
  download_day(@today)
}

pub fn download_day(counted: Day) {
  Files.download(File([spreadsheet.to_csv(counted)], spreadsheet.file_name(counted)))
}
