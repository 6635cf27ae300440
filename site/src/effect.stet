// All that a change to a head count would do to the figures, so that none of it is a surprise.
import fields
import ./change { Change, apply }
import ./day { Day, LocalTime }
import ./full { as_counted, known_load }
import ./repair { new_stop_keeps_the_count, opening_stops_at_a_count }
import ./report { Entry, entries }
import ./sameness { entries_begin_alike }
import ./visit { Riders, Visit }

pub data Figures { correction: Int, load: Int }
pub Figures is fields.Fields

// One call at a stop, as it is and as it would be.
pub data Shift { key position: Size, before: Figures, after: Figures }
pub Shift is fields.Fields

pub fn Shift.is_change(self) -> Bool { @before != @after }

fn figures(entry: Entry) -> Figures { Figures { correction: entry.correction, load: entry.load } }

// The day once a change has been saved, by the same call that the page makes.
pub fn after_saving(day: Day, wanted: Change) -> Day {
  var saved = copy day
  _ = apply(edit saved, wanted)
  saved
}

// Every stop whose correction or load would change, in order, up to the one that the bus is at.
pub fn shifts(day: Day, wanted: Change) -> List<Shift> {
  claim shows_all(result, entries(day), entries(after_saving(day, wanted)))
  claim every at in 1..result.size { result[at - 1].position < result[at].position }
  claim wanted is :count_heads(0, _, _) or every shift in result { shift.before != shift.after }

  (was, saved) = (entries(day), entries(after_saving(day, wanted)))
  listed = stops_listed_anyway(day, wanted)
  List
    .filled_by(was.size, at => Shift {
      position: at,
      before: figures(was[at]),
      after: figures(saved[at]),
    })
    .filter(shift => shift.is_change() or shift.position < listed)
}

// Mending the opening count spreads the next count or full stop afresh, so all of that stretch is
// listed.
fn stops_listed_anyway(day: Day, wanted: Change) -> Int {
  if wanted is :count_heads(0, _, _) and first_head_count(as_counted(day)) is some((at, _)) {
    at + 1
  } else {
    0
  }
}

fn first_head_count(visits: [Visit]) -> (Int, Riders)? {
  for at, visit in visits {
    if visit.head_count is some(counted) { return (at, counted) }
  }

  none
}

// Each stop that's shown has its own figures, before and after, and any other keeps its figures.
pub spec fn shows_all(shown: [Shift], was: [Entry], saved: [Entry]) -> Bool {
  are_true = every shift in shown {
    at = shift.position
    at < was.size
      and shift.before == Figures { correction: was[at].correction, load: was[at].load }
      and shift.after == Figures { correction: saved[at].correction, load: saved[at].load }
  }

  was.size <= saved.size and are_true and every at in 0..was.size {
    (saved[at].correction == was[at].correction and saved[at].load == was[at].load)
      or any shift in shown { shift.position == at }
  }
}

// A count is previewed without the time at which it will be saved, and that makes no difference. If
// it moves the counter on, the new stop begins with just the riders who were counted.
pub proof fn saving_does_just_what_was_shown(
  day: Day,
  stops_made: Size,
  riders: Riders,
  shown_at: LocalTime,
  saved_at: LocalTime,
) {
  spec (was, saved) =
    (entries(day), entries(after_saving(day, :count_heads(stops_made, riders, saved_at))))
  claim shows_all(shifts(day, :count_heads(stops_made, riders, shown_at)), was, saved)
  claim every at in was.size..saved.size { saved[at].load == riders and saved[at].correction == 0 }

  tried = after_saving(day, :count_heads(stops_made, riders, shown_at))
  kept = after_saving(day, :count_heads(stops_made, riders, saved_at))
  if stops_made == day.past.size + 1 {
    entries_begin_alike(tried, kept, stops_made)
    new_stop_keeps_the_count(day.opening, as_counted(tried), riders)
    new_stop_keeps_the_count(day.opening, as_counted(kept), riders)
  }
}

// Mending the riders at the start changes no tap, and doesn't move the counter. Nor does it change
// a load or a correction after any head count or full stop.
pub proof fn mending_the_opening_stops_at_a_count(
  day: Day,
  riders: Riders,
  now: LocalTime,
  counted_at: Size,
) {
  spec mended = after_saving(day, :count_heads(0, riders, now))
  spec (was, saved) = (entries(day), entries(mended))
  claim mended.opening == riders and mended.past == day.past and mended.current == day.current
  claim if day.past.get(counted_at) is some(visit) and known_load(day.route, visit) is not none {
    every at in counted_at + 1..was.size {
      saved[at].load == was[at].load and saved[at].correction == was[at].correction
    }
  }

  if day.past.get(counted_at) is some(visit) and known_load(day.route, visit) is not none {
    opening_stops_at_a_count(day.opening, riders, as_counted(day), counted_at)
  }
}
