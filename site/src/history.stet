// Undo and Redo. Each change to today is one step, and so is New day.
import extra/undo
import ./day { Day }
import ./keeping
import ./saved
import ./today

var steps = undo.History<Day>.new(max_steps: 200)

pub live can_undo = @steps.can_undo()
pub live can_redo = @steps.can_redo()

// Makes a step of the change that this tab has just made, unless it came to nothing.
pub fn record(take before: Day) {
  if before == today.day { return }
  @steps.record(before)
  today.notice_change()
}

pub fn clear() { @steps.clear() }

pub fn step_back() {
  saved.deletions.catch_up()
  saved.day.catch_up()
  var restored = copy today.day
  if not @steps.undo(edit restored) { return }

  // A step that has no id is from before today was given its own.
  restored.identify(today.id)

  // Undo only gets back to New day after undoing all that followed, so there's nothing to keep.
  if restored.id == today.id { saved.day.set(restored) } else { keeping.discard_today(restored) }

  today.notice_change()
}

pub action step_forward() {
  queue if running

  saved.day.catch_up()
  var before = copy today.day
  next = next_step() else return
  if next.id == today.id {
    saved.day.set(next)
  } else {
    before = await keeping.end_today(() => next_step()) else return
  }

  @steps.redo(edit before)
  today.notice_change()
}

// The day that Redo would give. A history only shows a step by taking it, so this takes it back.
fn next_step() -> Day? {
  var moving = copy today.day
  if not @steps.redo(edit moving) { return none }
  var next = copy moving
  @steps.undo(edit moving)
  next.identify(today.id)
  next
}
