// All that a change to a head count would do to the figures, so that none of it is a surprise.
import fields
import ./change { Change, apply }
import ./day { Day }
import ./repair { first_head_count }
import ./report { Entry, entries }

pub data Figures { correction: Int, load: Int }
pub Figures is fields.Fields

// One call at a stop, as it is and as it would be.
pub data Shift { key position: Size, before: Figures, after: Figures }
pub Shift is fields.Fields

pub fn Shift.is_change(self) -> Bool { @before != @after }

fn figures(entry: Entry) -> Figures { Figures { correction: entry.correction, load: entry.load } }

// The day once a change has been saved, by the same call that the page makes.
pub fn after_saving(day: Day, wanted: Change) -> Day {
  var saved = copy day
  _ = apply(edit saved, wanted)
  saved
}

// Every stop whose correction or load would change, in order, up to the one that the bus is at.
pub fn shifts(day: Day, wanted: Change) -> List<Shift> {
  (was, saved) = (entries(day), entries(after_saving(day, wanted)))
  listed = stops_listed_anyway(day, wanted)
  List
    .filled_by(was.size, at => Shift { position: at, before: figures(was[at]), after: figures(saved[at]) })
    .filter(shift => shift.is_change() or shift.position < listed)
}

// Mending the opening count spreads the next count afresh, so all of that stretch is listed.
fn stops_listed_anyway(day: Day, wanted: Change) -> Int {
  if wanted is :count_heads(0, _, _) and first_head_count(day.past) is some((at, _)) { at + 1 } else { 0 }
}
