// Saving to a slot, where a save may fail and another tab may save meanwhile.
import json { Json }
import page
import storage

// After a failed save, a slot holds on to its own value, and if another tab then saves, it never
// saves again. Here what's saved stands instead, and `on.give_way` gets any value that's lost by
// that. `area` and `key` are the slot's own, and every change to it has to go through this.
pub helper saver<T: Json + Copy + Owned + Equal>(
  slot: storage.slot<T>,
  area: page.StorageArea,
  key: Str,
  on.give_way: T?,
) {
  // What was saved when this tab last looked, which it does before each save.
  var seen: Text? = none
  live other_tabs = storage.watch(key, on.outside_change: catch_up())

  // Whether a reload would give another value. It wouldn't if what failed has been taken back.
  pub live is_unsaved = slot.has_failed and decoded<T>(@seen) != slot.value

  // A tab can miss another's write, as when it's asleep.
  pub fn catch_up() {
    stored = Storage.get(area, key)
    if slot.has_failed and stored != @seen {
      if decoded<T>(stored) is some(theirs) {
        lost = if @is_unsaved and slot.value != theirs { some(copy slot.value) } else { none }
        start_afresh(slot, theirs)
        on.give_way(lost)
      } else {
        // There's nothing to give way to, as when the storage was cleared to make room.
        start_afresh(slot, copy slot.value)
      }
    }

    @seen = stored
    slot.read_again()
  }

  pub fn change<R: Owned>(make_change: pure fn(edit T) -> R) -> R {
    catch_up()
    slot.change(make_change)
  }

  pub fn set(value: T) {
    catch_up()
    slot.set(value)
  }
}

// Only `set` gets such a slot to save again. This has a name so that app.stet's claim can allow it.
pub fn start_afresh<T: Json + Copy + Owned>(slot: storage.slot<T>, value: T) { slot.set(value) }

fn decoded<T: Json + Owned>(text: Text?) -> T? { json.try_decode<T>(try text) }
