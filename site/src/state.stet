// The day as the page has it: saved after every change, and with each change one step of Undo.
import browser
import page
import extra/undo
import ./change { Change, apply }
import ./day { Day, DayId, LocalTime, Tally }
import ./kept
import ./label { Label, labels }
import ./modal
import ./report
import ./route { Route }
import ./saved
import ./shelf
import ./shown
import ./spreadsheet
import ./visit { Riders }
import ./wall_clock

const double_tap_time = 500ms

type Move = by_head_count | by_next_stop(at: MonotonicTime)

// What moved the counter on. This lasts until the day's next change.
var last_move: Move? = none
var history = undo.History<Day>.new(max_steps: 200)

// What this tab had counted and not saved, each time that another tab's day took its place.
pub var set_aside = List<Day>()

pub live today = saved.day.value
pub live entries = report.entries(@today)
pub live is_unreadable = saved.day.is_unreadable
pub live is_unsaved = saved.day.is_unsaved
pub live can_undo = @history.can_undo()
pub live can_redo = @history.can_redo()
pub live stop_labels = labels(@today.route)

// The kept days depend on today only through this, so a tap doesn't work them out again.
pub live today_id = @today.id
pub live kept_days = kept.listed(shelf.days, @today_id)

// A tab that slept through another's New day has missed the day that it kept, too.
task read_kept_days {
  restart on @today_id

  shelf.load()
}

pub fn label_at(position: Size) -> Label { @stop_labels[@today.route.stop_at(position)] }

// Undoing across another tab's change would erase that change, so the history starts over.
pub fn follow_other_tab() {
  @history.clear()
  modal.close_if_about_stops()
  notice_change()
}

pub fn give_way(unsaved: Day?) {
  if unsaved is some(lost) { @set_aside.push(lost) }
  follow_other_tab()
}

pub fn drop_set_aside() { _ = @set_aside.remove(0) }

pub fn follow_deletion() {
  @history.clear()
  shelf.load()
}

// This follows every change to the day, whichever tab made it.
fn notice_change() {
  @last_move = none
  shown.drop_lost_pick()
}

fn make(wanted: Change) { remember(saved.day.change(it => apply(edit it, wanted))) }

// Brings today up to date, and returns whether this tab had missed another's change to it.
fn find_missed_change() -> Bool {
  seen = copy @today
  saved.day.catch_up()
  @today != seen
}

pub fn catch_up_on_every_day() {
  saved.deletions.catch_up()
  if find_missed_change() { shelf.load() }
  await until not shelf.load.running
}

// A form's change is for the day that it was filled in beside, so it's dropped if that has changed.
// This returns whether it was made.
fn submit(wanted: Change) -> ignorable Bool {
  is_current = not find_missed_change()
  if is_current { make(wanted) }
  modal.close()
  is_current
}

fn remember(take before: Day) {
  if before == @today { return }
  @history.record(before)
  notice_change()
}

pub fn tap(tally: Tally, by: i8) {
  remember(saved.day.change(it => {
    was = copy it
    it.tap(tally, by)
    was
  }))
}

// Next stop is often pressed from habit after a head count, or twice as the bus jolts. Either would
// skip a stop.
pub fn depart() {
  saved.day.catch_up()
  match @last_move {
    some(:by_head_count) => {
      @last_move = none
      modal.open(:moved_on)
    }
    some(:by_next_stop(at)) if Clock.monotonic() - at < double_tap_time => {}
    else => {
      make(:depart(wall_clock.now()))
      @last_move = :by_next_stop(Clock.monotonic())
    }
  }
}

pub fn depart_anyway() {
  if submit(:depart(wall_clock.now())) { @last_move = :by_next_stop(Clock.monotonic()) }
}

pub fn count_heads(stops_made: Size, riders: Riders) {
  closes_stop = stops_made > @today.position()
  if submit(:count_heads(stops_made, riders, wall_clock.now())) and closes_stop {
    @last_move = :by_head_count
  }
}

pub fn remove_head_count(stops_made: Size) { submit(:remove_head_count(stops_made)) }

pub fn start_day(on_route: Route, opening: Riders) {
  // The form stays open, so that it doesn't end a day that this tab hasn't shown.
  if find_missed_change() { return }
  if not await keep_today() { return }

  // The form may have been canceled while the day was being stored.
  if modal.current != :new_day { return }
  var next = Day(on_route, wall_clock.now().date, opening)
  next.identify(page.uuid())
  ended = copy @today
  if not replace_today(next) { return }
  remember(ended)
  shown.back_to_today()
  modal.close()
}

pub fn identify_today() -> ignorable DayId {
  fresh: DayId = page.uuid()
  saved.day.change(it => it.identify(fresh))
  @today_id else panic("it has just been given one")
}

// Stores today, if it's worth keeping, and returns whether another day may now take its place.
fn keep_today() -> Bool {
  identify_today()
  ended = copy @today
  if not ended.is_worth_keeping() { return true }

  // If today's id weren't saved, a reload would take the stored copy for another day.
  if saved.day.was_refused or not await shelf.put(ended) {
    modal.say_not_kept()
    return false
  }

  saved.day.catch_up()
  @today == ended
}

// Counting goes on when a save fails. But a day isn't kept until the next one is saved, so there a
// failure changes nothing, and this returns false.
fn replace_today(next: Day) -> ignorable Bool {
  ended = copy @today
  is_ending = next.id != ended.id
  if is_ending and not ended.is_worth_keeping() and not saved.day.was_refused {
    if ended.id is some(id) { shelf.drop_copy(id) }
  }

  saved.day.set(next)
  if is_ending and ended.is_worth_keeping() and saved.day.was_refused {
    saved.day.set(ended)
    modal.say_not_kept()
    return false
  }

  true
}

// Returns whether it was deleted. It isn't if another tab has brought it back since it was asked
// about, even if it has been kept again, since it may then have other counts.
pub fn delete_day(id: DayId, rank: Int) -> Bool {
  await catch_up_on_every_day()
  if not @kept_days.any(record => record.id == id and record.rank == rank) { return false }
  @history.clear()
  if not await shelf.remove(id) { return false }
  saved.deletions.change(it => it += 1)
  true
}

pub fn change_route(wanted: Route) { submit(:change_route(wanted)) }

pub fn download() {
  saved.day.catch_up()
  download_day(@today)
}

pub fn download_day(counted: Day) {
  Files.download(File([spreadsheet.to_csv(counted)], spreadsheet.file_name(counted)))
}

pub fn step_back() {
  saved.deletions.catch_up()
  saved.day.catch_up()
  var restored = copy @today
  if not @history.undo(edit restored) { return }

  // A step that has no id is from before today was given its own.
  restored.identify(@today_id)
  replace_today(restored)
  notice_change()
}

pub action step_forward() {
  queue if running

  saved.day.catch_up()
  if would_redo_new_day() and not await keep_today() { return }
  var restored = copy @today
  if not @history.redo(edit restored) { return }
  restored.identify(@today_id)
  if replace_today(restored) { notice_change() } else { @history.undo(edit restored) }
}

// A history only shows a step by taking it, so this takes it back.
fn would_redo_new_day() -> Bool {
  var next = copy @today
  if not @history.redo(edit next) { return false }
  is_another_day = next.id is not none and next.id != @today_id
  @history.undo(edit next)
  is_another_day
}
