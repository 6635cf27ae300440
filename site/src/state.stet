// The day as the page has it: saved after every change, and with each change one step of Undo.
import browser
import locale
import storage
import time { TimeOfDay }
import extra/undo
import ./change { Change, apply }
import ./day { Day, Tally }
import ./label { Label, labels }
import ./pick { Pick }
import ./report
import ./route { Route }
import ./sample { sample_day }
import ./spreadsheet
import ./visit { Riders }

pub type Dialog =
  | head_count(stops_made: Size)
  | removal(stops_made: Size)
  | moved_on
  | new_day
  | route
  | help

pub var dialog: Dialog? = none

// This is none while the page follows the lap that the bus is on.
var picked: Pick? = none

// This lasts from when a head count moves the counter on until the day's next change.
var was_moved_on = false
var history = undo.History<Day>.new(max_steps: 200)

live saved = storage.slot("day", sample_day(), area: :unsent, on.outside_change: follow_other_tab())

pub live today = @saved.value
pub live entries = report.entries(@today)
pub live laps = report.laps(@today)
pub live shown_lap = @laps[min(@picked?.number else @laps.size, @laps.size) - 1]
pub live is_unreadable = @saved.is_unreadable
pub live can_undo = @history.can_undo()
pub live can_redo = @history.can_redo()
live stop_labels = labels(@today.route)

pub fn label_at(position: Size) -> Label { @stop_labels[@today.route.stop_at(position)] }

// Undoing across another tab's change would erase that change, so the history starts over. A form
// or a question may be about stops that have gone, so it's dropped.
fn follow_other_tab() {
  @history.clear()
  if @dialog is some(:head_count(_) | :removal(_) | :moved_on | :route) { close_dialog() }
  notice_change()
}

// This follows every change to the day, whichever tab made it.
fn notice_change() {
  @was_moved_on = false
  if @picked is some(lap) and not lap.is_in(@today) { @picked = none }
}

pub fn show_lap(number: Int) { @picked = Pick.of(@today, number) }

pub fn open_dialog(wanted: Dialog) { @dialog = wanted }

pub fn close_dialog() { @dialog = none }

fn make(wanted: Change) { remember(@saved.change(it => apply(edit it, wanted))) }

// A tab can miss another's write, as when it's asleep. This returns whether it had missed any.
fn catch_up() -> Bool {
  shown = copy @today
  @saved.read_again()
  @today != shown
}

// A form's change is for the day that it was filled in beside, so it's dropped if that has changed.
// This returns whether it was made.
fn submit(wanted: Change) -> ignorable Bool {
  is_current = not catch_up()
  if is_current { make(wanted) }
  close_dialog()
  is_current
}

fn remember(take before: Day) {
  if before == @today { return }
  @history.record(before)
  notice_change()
}

pub fn tap(tally: Tally, by: i8) {
  remember(@saved.change(it => {
    was = copy it
    it.tap(tally, by)
    was
  }))
}

// Next stop is often pressed from habit after a head count, and would then skip a stop.
pub fn depart() {
  if @was_moved_on and not catch_up() {
    @was_moved_on = false
    open_dialog(:moved_on)
  } else {
    make(:depart(wall_clock()))
  }
}

pub fn depart_anyway() { submit(:depart(wall_clock())) }

pub fn count_heads(stops_made: Size, riders: Riders) {
  closes_stop = stops_made > @today.position()
  if submit(:count_heads(stops_made, riders, wall_clock())) and closes_stop { @was_moved_on = true }
}

pub fn remove_head_count(stops_made: Size) { submit(:remove_head_count(stops_made)) }

pub fn start_day(on_route: Route, opening: Riders) {
  // The form stays open, so that it can warn of counts that this tab hadn't seen.
  if catch_up() { return }
  date = locale.local_date(Clock.now()) else panic("today has a date")
  remember(@saved.change(it => replace(edit it, Day(on_route, date, opening))))
  close_dialog()
}

pub fn change_route(wanted: Route) { submit(:change_route(wanted)) }

pub fn download() {
  @saved.read_again()
  Files.download(File([spreadsheet.to_csv(@today)], spreadsheet.file_name(@today)))
}

pub fn step_back() {
  @saved.read_again()
  var restored = copy @today
  if not @history.undo(edit restored) { return }
  @saved.set(restored)
  notice_change()
}

pub fn step_forward() {
  @saved.read_again()
  var restored = copy @today
  if not @history.redo(edit restored) { return }
  @saved.set(restored)
  notice_change()
}

// Times are kept as the guide's clock showed them, so they read the same in any other time zone.
fn wall_clock() -> TimeOfDay {
  now = Clock.now()
  local = now + (locale.utc_offset(now) else 0s)
  TimeOfDay.from_ms_since_midnight(local.ms().floor_mod(24h.ms()))
}
