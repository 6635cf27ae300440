import ./helpers { day_of, worked_day }

test "a discrepancy is spread back across the start of a lap" {
  all = entries(worked_day())
  expect all.map(entry => entry.correction) == [2, 1, 1, -1, 0, -1, -1, 0]
  expect all.map(entry => entry.load) == [16, 20, 16, 19, 19, 10, 11, 11]
  expect all.map(entry => entry.taps_alone) == [14, 17, 12, 16, 16, 8, 10, 10]
}

test "riders still aboard carry into the next lap" {
  expect laps(worked_day()).map(lap => (lap.number, lap.carried_in, lap.entries.size))
    == [(1, 4, 3), (2, 16, 3), (3, 10, 2)]
}

test "a day that hasn't begun has one lap, with just the first stop" {
  expect laps(day_of([])).map(lap => lap.entries.map(entry => entry.load)) == [[4]]
}

test "the totals count corrections in both directions" {
  expect totals(worked_day())
    == Totals { boarded: 26, left_behind: 12, head_counts: 2, corrected: 7, peak: 20 }
}
