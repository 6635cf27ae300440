// The day as the page has it: saved after every change, and with each change one step of Undo.
import locale
import storage
import time { TimeOfDay }
import extra/undo
import ./day { Day, Tally }
import ./report
import ./sample { sample_day }

var history = undo.History<Day>.new(max_steps: 200)

// Undoing across another tab's change would erase that change, so the history starts over.
live saved = storage.slot("day", sample_day(), area: :unsent, on.outside_change: @history.clear())

pub live today = @saved.value
pub live entries = report.entries(@today)
pub live can_undo = @history.can_undo()
pub live can_redo = @history.can_redo()

fn change(make_change: pure fn(edit Day)) {
  before = @saved.change(it => {
    was = copy it
    make_change(edit it)
    was
  })

  if before != @today { @history.record(before) }
}

pub fn tap(tally: Tally, by: i8) { change(it => it.tap(tally, by)) }

pub fn depart() {
  now = wall_clock()
  change(it => it.depart(now))
}

pub fn step_back() {
  @saved.read_again()
  var restored = copy @today
  if @history.undo(edit restored) { @saved.set(restored) }
}

pub fn step_forward() {
  @saved.read_again()
  var restored = copy @today
  if @history.redo(edit restored) { @saved.set(restored) }
}

// Times are kept as the guide's clock showed them, so they read the same in any other time zone.
fn wall_clock() -> TimeOfDay {
  now = Clock.now()
  local = now + (locale.utc_offset(now) else 0s)
  TimeOfDay.from_ms_since_midnight(local.ms().floor_mod(24h.ms()))
}
