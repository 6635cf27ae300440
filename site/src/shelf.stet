// The days that the browser has stored, with a file for each, so that a tap never has to save them.
//
// This doesn't use `storage.records`, which shows a change before it's on disk and can't be told to
// read again. New day has to know that a day is safe before it lets go of it.
import browser
import json
import storage
import ./day { Day, DayId }
import ./kept { KeptDay }

const folder = "kept/"

pub var days = List<KeptDay>()
pub var has_loaded = false

// Whether the browser has any that it wouldn't give, or that can't be read. They're left as they
// are.
pub var is_incomplete = false

live other_tabs = storage.watch(folder, on.outside_change: load())

pub action load() {
  restart if running

  files = await Storage.files(folder)
  var found = List<KeptDay>()
  for (_, file) in files else [] {
    text = await Files.read_text(file) else continue
    found.push(json.try_decode<KeptDay>(text) else continue)
  }

  @is_incomplete = files?.size != found.size
  @days = found
  @has_loaded = true
}

// Stores a day in place of any earlier copy of it, and returns whether it's on disk.
pub fn put(ended: Day) -> Bool {
  record = KeptDay.after(@days, ended, Clock.now())
  file = File([json.encode(record)], "day.json")
  if not await Storage.set_file(folder + record.id, file) { return false }
  forget(record.id)
  @days.push(record)
  true
}

// Returns whether it has gone from the disk.
pub fn remove(id: DayId) -> Bool {
  is_gone = await Storage.set_file(folder + id, none)
  if is_gone { forget(id) }
  is_gone
}

// Removes the copy that was stored of a day which Undo has since brought back and emptied.
pub action drop_copy(id: DayId) {
  overlap if running

  forget(id)
  _ = await remove(id)
}

fn forget(id: DayId) {
  @days.retain(record => record.id != id)

  // A reading that's under way may be of what was there before.
  if load.running { load() }
}
