// The figures that the page shows for a day.
import fields
import ./day { Day }
import ./full { as_counted, is_full_stop }
import ./reckoning { counting_on }
import ./repair { corrected_loads }
import ./stretch
import ./visit { Visit }

// One call at a stop, with the guide's own figures beside the corrected ones.
pub data Entry {
  key position: Size,
  visit: Visit,
  correction: Int,
  // The riders aboard as the bus leaves.
  load: Int,
  // What that would be by adding up the day's taps, with no head counts.
  taps_alone: Int,
  // Whether it's a full stop, and no head count there found a free seat.
  is_full: Bool,
}

pub Entry is fields.Fields

pub fn entries(day: Day) -> List<Entry> {
  spec visits = day.past + [day.current]
  claim result.size == visits.size
  claim every at, entry in result { entry.position == at and entry.visit == visits[at] }
  claim every at, entry in result {
    entry.load == corrected_loads(day.opening, as_counted(day))[at]
  }

  claim every entry in result {
    entry.load >= 0 and entry.load == (entry.visit.head_count else entry.load)
  }

  // With the box off, the loads go by the taps and the head counts alone.
  claim if not day.route.only_leaves_when_full {
    every at, entry in result {
      entry.load == corrected_loads(day.opening, visits)[at] and not entry.is_full
    }
  }

  // With it on, the bus has pulled away from anyone it left with as many riders as it has seats,
  // unless they were counted. Just those stops are marked, if they have no free seat.
  claim every at, entry in result {
    left_people =
      day.route.only_leaves_when_full and at < day.past.size and entry.visit.left_behind > 0
    (not left_people or entry.load == (entry.visit.head_count else day.route.seats))
      and entry.is_full == (left_people and entry.load >= day.route.seats)
  }

  // Nobody appears or vanishes without a tap or a correction to show for it, even between laps.
  claim every at, entry in result {
    arriving = if at == 0 { Int(day.opening) } else { result[at - 1].load }
    entry.load == arriving + entry.visit.ons - entry.visit.offs + entry.correction
  }

  claim every at, entry in result { entry.taps_alone == counting_on(day.opening, visits, at) }

  made = day.visits()
  loads = corrected_loads(day.opening, as_counted(day))
  uncorrected = stretch.add_up(day.opening, made, List.filled(made.size, 0))
  List.filled_by(made.size, at => Entry {
    position: at,
    visit: made[at],
    correction: stretch.correction(day.opening, made, loads, at),
    load: loads[at],
    taps_alone: uncorrected[at],
    is_full: at < day.position()
      and is_full_stop(day.route, made[at])
      and loads[at] >= day.route.seats,
  })
}

// The last lap may be unfinished, but every lap has at least one entry.
pub data Lap { key number: Int, carried_in: Int, entries: List<Entry> }

pub fn laps(day: Day) -> List<Lap> {
  spec stops = day.route.stops.size
  claim result.size == day.past.size / stops + 1
  claim every at, lap in result { lap.number == at + 1 }
  claim every at, lap in result {
    lap.entries == entries(day)[at * stops..min((at + 1) * stops, day.past.size + 1)]
  }

  // Riders still aboard carry into the next lap.
  claim result[0].carried_in == day.opening
  claim every at in 1..result.size {
    result[at].carried_in == result[at - 1].entries[stops - 1].load
  }

  all = entries(day)
  size = day.route.stops.size
  List.filled_by(day.route.lap_at(day.position()), at => Lap {
    number: at + 1,
    carried_in: if at == 0 { day.opening } else { all[at * size - 1].load },
    entries: all[at * size..min((at + 1) * size, all.size)],
  })
}

pub data Totals {
  boarded: Int,
  left_behind: Int,
  // Corrections in either direction count, so that they don't cancel out.
  corrected: Int,
  peak: Int,
}

pub fn totals(day: Day) -> Totals {
  // The bus never had more aboard than its peak, coming to a stop or leaving one, and it did have
  // that many.
  spec aboard = [Int(day.opening)] + entries(day).map(entry => entry.load)
  claim aboard.has(result.peak) and aboard.all(riders => riders <= result.peak)

  all = entries(day)
  Totals {
    boarded: total_boarded(day),
    left_behind: total_left_behind(day),
    corrected: all.sum(entry => entry.correction.abs()),
    peak: max(all.map(entry => entry.load).max() else 0, day.opening),
  }
}

// These two need no repair, so the list of kept days can have them for a year of days at once.
pub fn total_boarded(day: Day) -> Int { day.past.sum(visit => Int(visit.ons)) + day.current.ons }

pub fn total_left_behind(day: Day) -> Int {
  day.past.sum(visit => Int(visit.left_behind)) + day.current.left_behind
}
