fn tapped(ons: Riders, offs: Riders) -> Visit { Visit { ons, offs } }

fn counted(ons: Riders, offs: Riders, riders: Riders) -> Visit {
  Visit { ons, offs, head_count: riders }
}

expect corrected_loads(12, []) == []

test "taps that add up are left alone" {
  expect corrected_loads(10, [tapped(5, 2), counted(0, 6, 7), tapped(4, 1)]) == [13, 7, 10]
}

test "missing riders are added in proportion to the taps" {
  // The taps give 20, 22 and 18. Eight more were counted, and are shared as 5, 1 and 2.
  expect corrected_loads(10, [tapped(15, 5), tapped(3, 1), counted(2, 6, 26)]) == [25, 28, 26]
}

test "riders who aren't there are taken off in the same way" {
  expect corrected_loads(10, [tapped(15, 5), tapped(3, 1), counted(2, 6, 10)]) == [15, 16, 10]
}

test "a discrepancy stops at the previous head count, however busy it was before" {
  expect corrected_loads(0, [counted(40, 0, 40), tapped(1, 0), counted(1, 0, 48)]) == [40, 44, 48]
}

test "stops with no taps at all share a discrepancy alike" {
  expect corrected_loads(3, [tapped(0, 0), tapped(0, 0), counted(0, 0, 9)]) == [5, 7, 9]
}

test "a stop can't give up riders that it doesn't have" {
  // Even shares of -6 would leave -3 after the first stop, so the second takes them all.
  expect corrected_loads(10, [tapped(0, 10), counted(10, 0, 4)]) == [0, 4]
}

test "more taps off than riders aboard are made up for before any head count" {
  // The taps give 6, -4 and 1. The four who must have been aboard are shared as 1 and 3.
  expect corrected_loads(2, [tapped(4, 0), tapped(0, 10), tapped(5, 0)]) == [7, 0, 5]
}

test "riders tapped on at a stop make up for those tapped off there" {
  expect [6, 7, 8].map(offs => corrected_loads(4, [tapped(3, Riders(offs)), tapped(2, 0)]))
    == [[1, 3], [0, 2], [0, 2]]

  // Taps at the next stop come too late, so two riders are added.
  expect corrected_loads(4, [tapped(0, 6), tapped(3, 0)]) == [0, 3]
}

test "a bus can run empty twice in one stretch" {
  visits = [tapped(0, 5), tapped(3, 0), tapped(0, 4), counted(6, 0, 6)]
  expect corrected_loads(0, visits) == [0, 3, 0, 6]
}

test "the largest counts are repaired" {
  // The taps give 1,998 at each stop, and the 999 too many are shared as 333, 666 and 0.
  visits = [tapped(999, 0), tapped(999, 999), counted(0, 0, 999)]
  expect corrected_loads(999, visits) == [1665, 999, 999]
}

type Few = Int where 0 <= it <= 12

test "what comes after a head count never changes the loads up to it" (
  before: List<(Few, Few)>,
  riders: Few,
  after: List<(Few, Few, Few?)>,
) {
  morning = before.map(((ons, offs)) => tapped(ons, offs)) + [counted(1, 1, riders)]
  var day = copy morning
  for (ons, offs, count) in after {
    day.push(if count is some(n) { counted(ons, offs, n) } else { tapped(ons, offs) })
  }

  expect corrected_loads(5, day)[..morning.size] == corrected_loads(5, morning)
}
