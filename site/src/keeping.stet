// How a day comes to be kept, and how it's deleted.
//
// No day is lost, since this page only puts another day in today's place by `end_today`, which
// keeps it first, or by `discard_today`, which is for a day with nothing to keep. No day is
// doubled, since its copy is filed under its id, and isn't listed while that's today's.
import page
import ./day { Day, DayId }
import ./history
import ./kept
import ./modal
import ./route { Route }
import ./saved
import ./shelf
import ./shown
import ./today
import ./visit { Riders }
import ./wall_clock

// The kept days, oldest first.
pub live days = kept.listed(shelf.days, today.id)

// A tab that slept through another's New day has missed the day that it kept, too.
task read_days {
  restart on today.id

  shelf.load()
}

pub fn start_day(on_route: Route, opening: Riders) {
  // The form stays open, so that it doesn't end a day that this tab hasn't shown.
  if today.find_missed_change() { return }
  ended = await end_today(() => {
    // The form may have been canceled while the day was being stored.
    if modal.current != :new_day { return none }
    var next = Day(on_route, wall_clock.now().date, opening)
    next.identify(page.uuid())
    next
  }) else return

  history.record(ended)
  shown.back_to_today()
  modal.close()
}

// Puts another day in today's place, and returns the one that it ended. If it returns none, today
// goes on as it was. Storing a day takes time, so `next_day` is only asked afterward, and gives
// none if another day is no longer wanted.
pub fn end_today(next_day: fn() -> Day?) -> Day? {
  today.identify()
  ended = copy today.day
  if not ended.is_worth_keeping() {
    discard_today(try next_day())
    return ended
  }

  // First its copy goes on the shelf. If its id weren't saved, a reload would take that for another
  // day.
  if saved.day.was_refused or not await shelf.put(ended) {
    modal.say_not_kept()
    return none
  }

  // The copy has to have every count, and either tab may have added one meanwhile.
  saved.day.catch_up()
  if today.day != ended { return none }

  // Then one save both begins the next day and lists the copy, so it can't be half done.
  saved.day.set(try next_day())
  if saved.day.was_refused {
    saved.day.set(ended)
    modal.say_not_kept()
    return none
  }

  ended
}

// Puts another day in the place of one that isn't worth keeping. That may still have a copy from
// before it was brought back and emptied, which would otherwise come onto the list.
pub fn discard_today(next: Day) {
  // If the emptying wasn't saved, the copy isn't out of date yet.
  if today.id is some(id) and not saved.day.was_refused { shelf.drop_copy(id) }
  saved.day.set(next)
}

// Returns whether it was deleted. It isn't if another tab has brought it back since it was asked
// about, even if it has been kept again, since it may then have other counts.
pub fn delete_day(id: DayId, rank: Int) -> Bool {
  await refresh()
  if not @days.any(record => record.id == id and record.rank == rank) { return false }
  history.clear()
  if not await shelf.remove(id) { return false }
  saved.deletions.change(it => it += 1)
  true
}

pub fn follow_deletion() {
  history.clear()
  shelf.load()
}

// Waits until today and the kept days are up to date, even in a tab that has been asleep.
pub fn refresh() {
  saved.deletions.catch_up()
  if today.find_missed_change() { shelf.load() }
  await until not shelf.load.running
}
