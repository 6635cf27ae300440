// The day that's being counted, and how this tab keeps up with the others' changes to it.
import page
import ./counting
import ./day { Day, DayId }
import ./history
import ./label { Label, labels }
import ./modal
import ./report
import ./saved
import ./shown

pub live day = saved.day.value
pub live entries = report.entries(@day)
pub live stop_labels = labels(@day.route)
pub live is_unreadable = saved.day.is_unreadable
pub live is_unsaved = saved.day.is_unsaved

// The kept days depend on today only through this, so a tap doesn't work them out again.
pub live id = @day.id

// What this tab had counted and not saved, each time that another tab's day took its place.
pub var set_aside = List<Day>()

pub fn label_at(position: Size) -> Label { @stop_labels[@day.route.stop_at(position)] }

// Gives today an id, unless it has one.
pub fn identify() -> ignorable DayId {
  fresh: DayId = page.uuid()
  saved.day.change(it => it.identify(fresh))
  @id else panic("it has just been given one")
}

// This follows every change to the day, whichever tab made it.
pub fn notice_change() {
  counting.forget_last_move()
  shown.drop_lost_pick()
}

// Undoing across another tab's change would erase that change, so the history starts over.
pub fn follow_other_tab() {
  history.clear()
  modal.close_if_about_stops()
  notice_change()
}

pub fn give_way(unsaved: Day?) {
  if unsaved is some(lost) { @set_aside.push(lost) }
  follow_other_tab()
}

pub fn drop_set_aside() { _ = @set_aside.remove(0) }

// Brings today up to date, and returns whether this tab had missed another's change to it.
pub fn find_missed_change() -> Bool {
  seen = copy @day
  saved.day.catch_up()
  @day != seen
}
