// All that the page saves in the browser, apart from the kept days, which are on the shelf.
//
// The slots are private, so no other file can go round a saver. They're made here, and not inside
// `saver`, since Stet only checks that a slot's key stays the same if that's a constant.
import json { Json }
import page
import storage
import ./advice { Assumptions }
import ./keeping
import ./planner { Budget }
import ./sample { sample_day }
import ./tick { Choices }
import ./today

const day_key = "day"
const deletions_key = "deletions"
const assumptions_key = "extra-bus"
const choices_key = "ticks"

// The page has its own warning of a failed save, which can't be dismissed.
live day_slot = storage.slot(
  day_key,
  sample_day(),
  area: :unsent,
  shows_notice: false,
  on.outside_change: today.follow_other_tab(),
)

pub live day = saver(@day_slot, :unsent, day_key, on.give_way: today.give_way(value))

// Undo mustn't bring back a deleted day. This count tells every tab of one, even if it was asleep.
live deletions_slot = storage.slot(deletions_key, 0, on.outside_change: keeping.follow_deletion())

pub live deletions =
  saver(@deletions_slot, :local, deletions_key, on.give_way: keeping.follow_deletion())

live assumptions_slot = storage.slot(assumptions_key, Assumptions {})
pub live assumptions = saver(@assumptions_slot, :local, assumptions_key)

live choices_slot = storage.slot(choices_key, Choices {})
pub live choices = saver(@choices_slot, :local, choices_key)

// This has no saver, since it's only ever set as a whole, and `set` can't get stuck.
live budget_slot = storage.slot("plan", Budget {})
pub live budget = @budget_slot.value

pub fn set_budget(wanted: Budget) { @budget_slot.set(wanted) }

// After a failed save, a slot holds on to its own value, and if another tab then saves, its
// `change` is stuck and never saves again. With a saver, what's saved stands instead, and
// `on.give_way` gets any value that's lost by that. `area` and `key` are the slot's own.
pub helper saver<T: Json + Copy + Owned + Equal>(
  slot: storage.slot<T>,
  area: page.StorageArea,
  key: Str,
  on.give_way: T?,
) {
  // What was saved when this tab last looked, which it does before each save.
  var seen: Text? = none
  live other_tabs = storage.watch(key, on.outside_change: catch_up())

  pub live value = slot.value
  pub live is_unreadable = slot.is_unreadable

  // Whether the browser refused the latest save. Ask this straight after a save that the next step
  // depends on.
  pub live was_refused = slot.has_failed

  // Whether a reload would give another value, which is what to warn the guide of. It wouldn't if
  // what was refused has since been taken back.
  pub live is_unsaved = slot.has_failed and decoded<T>(@seen) != slot.value

  // A tab can miss another's write, as when it's asleep.
  pub fn catch_up() {
    stored = Storage.get(area, key)
    if slot.has_failed and stored != @seen {
      if decoded<T>(stored) is some(theirs) {
        lost = if @is_unsaved and slot.value != theirs { some(copy slot.value) } else { none }
        start_afresh(slot, theirs)
        on.give_way(lost)
      } else {
        // There's nothing to give way to, as when the storage was cleared to make room.
        start_afresh(slot, copy slot.value)
      }
    }

    @seen = stored
    slot.read_again()
  }

  pub fn change<R: Owned>(make_change: pure fn(edit T) -> R) -> R {
    catch_up()
    slot.change(make_change)
  }

  pub fn set(value: T) {
    catch_up()
    slot.set(value)
  }
}

// Only `set` gets such a slot to save again. This has a name so that app.stet's claim can allow it.
pub fn start_afresh<T: Json + Copy + Owned>(slot: storage.slot<T>, value: T) { slot.set(value) }

fn decoded<T: Json + Owned>(text: Text?) -> T? { json.try_decode<T>(try text) }
