import ./helpers { day_of, full_town, worked_day }
import ./visit { Riders }

test "a discrepancy is spread back across the start of a lap" {
  all = entries(worked_day())
  expect all.map(entry => entry.correction) == [2, 1, 1, -1, 0, -1, -1, 0]
  expect all.map(entry => entry.load) == [16, 20, 16, 19, 19, 10, 11, 11]
  expect all.map(entry => entry.taps_alone) == [14, 17, 12, 16, 16, 8, 10, 10]
}

test "riders still aboard carry into the next lap" {
  expect laps(worked_day()).map(lap => (lap.number, lap.carried_in, lap.entries.size))
    == [(1, 4, 3), (2, 16, 3), (3, 10, 2)]
}

test "a day that hasn't begun has one lap, with just the first stop" {
  expect laps(day_of([])).map(lap => lap.entries.map(entry => entry.load)) == [[4]]
}

test "the totals count corrections in both directions" {
  expect totals(worked_day()) == Totals { boarded: 26, left_behind: 12, corrected: 7, peak: 20 }
}

// Each stop's correction and load, and whether it's marked as full.
fn figures(counted: Day) -> List<(Int, Int, Bool)> {
  entries(counted).map(entry => (entry.correction, entry.load, entry.is_full))
}

test "a full stop's difference goes back to the last head count or full stop, and no further" {
  visits = [
    Visit { ons: 10, head_count: 15 },
    Visit { ons: 2 },
    Visit { ons: 1, left_behind: 4 },
    Visit { ons: 2, offs: 3, left_behind: 1 },
  ]
  expect figures(day_of(visits, full_town))
    == [(1, 15, false), (1, 18, false), (1, 20, true), (1, 20, true), (0, 20, false)]
}

test "a head count at a full stop is believed, and the mark goes if it found a free seat" {
  (riders, is_full) = each((0, false), (19, false), (20, true), (23, true))
  counted = day_of([Visit { left_behind: 1, head_count: Riders(riders) }], full_town)
  expect figures(counted) == [(riders - 4, riders, is_full), (0, riders, false)]
}

test "taking riders off to match the seats doesn't take an earlier load below zero" {
  // The taps give 0 and 40. Twenty fewer, shared 4 : 40, would leave -2 after the Quay.
  counted = day_of([Visit { offs: 4 }, Visit { ons: 40, left_behind: 1 }], full_town)
  expect figures(counted) == [(0, 0, false), (-20, 20, true), (0, 20, false)]
}
