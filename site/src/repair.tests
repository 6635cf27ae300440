import ./helpers { day_of, town }
import ./report
import ./route { Route }

fn tapped(ons: Riders, offs: Riders) -> Visit { Visit { ons, offs } }

fn counted(ons: Riders, offs: Riders, riders: Riders) -> Visit {
  Visit { ons, offs, head_count: riders }
}

expect corrected_loads(12, []) == []

test "taps that add up are left alone" {
  expect corrected_loads(10, [tapped(5, 2), counted(0, 6, 7), tapped(4, 1)]) == [13, 7, 10]
}

test "missing riders are added in proportion to the taps" {
  // The taps give 20, 22 and 18. Eight more were counted, and are shared as 5, 1 and 2.
  expect corrected_loads(10, [tapped(15, 5), tapped(3, 1), counted(2, 6, 26)]) == [25, 28, 26]
}

test "riders who aren't there are taken off in the same way" {
  expect corrected_loads(10, [tapped(15, 5), tapped(3, 1), counted(2, 6, 10)]) == [15, 16, 10]
}

test "a discrepancy stops at the previous head count, however busy it was before" {
  expect corrected_loads(0, [counted(40, 0, 40), tapped(1, 0), counted(1, 0, 48)]) == [40, 44, 48]
}

test "stops with no taps at all share a discrepancy alike" {
  expect corrected_loads(3, [tapped(0, 0), tapped(0, 0), counted(0, 0, 9)]) == [5, 7, 9]
}

test "a stop can't give up riders that it doesn't have" {
  // Even shares of -6 would leave -3 after the first stop, so the second takes them all.
  expect corrected_loads(10, [tapped(0, 10), counted(10, 0, 4)]) == [0, 4]
}

test "more taps off than riders aboard are made up for before any head count" {
  // The taps give 6, -4 and 1. The four who must have been aboard are shared as 1 and 3.
  expect corrected_loads(2, [tapped(4, 0), tapped(0, 10), tapped(5, 0)]) == [7, 0, 5]
}

test "riders tapped on at a stop make up for those tapped off there" {
  expect [6, 7, 8].map(offs => corrected_loads(4, [tapped(3, Riders(offs)), tapped(2, 0)]))
    == [[1, 3], [0, 2], [0, 2]]

  // Taps at the next stop come too late, so two riders are added.
  expect corrected_loads(4, [tapped(0, 6), tapped(3, 0)]) == [0, 3]
}

test "a bus can run empty twice in one stretch" {
  visits = [tapped(0, 5), tapped(3, 0), tapped(0, 4), counted(6, 0, 6)]
  expect corrected_loads(0, visits) == [0, 3, 0, 6]
}

test "the largest counts are repaired" {
  // The taps give 1,998 at each stop, and the 999 too many are shared as 333, 666 and 0.
  visits = [tapped(999, 0), tapped(999, 999), counted(0, 0, 999)]
  expect corrected_loads(999, visits) == [1665, 999, 999]
}

type Few = Int where 0 <= it <= 12

test "what comes after a head count never changes the loads up to it" (
  before: List<(Few, Few)>,
  riders: Few,
  after: List<(Few, Few, Few?)>,
) {
  morning = before.map(((ons, offs)) => tapped(ons, offs)) + [counted(1, 1, riders)]
  var day = copy morning
  for (ons, offs, count) in after {
    day.push(if count is some(n) { counted(ons, offs, n) } else { tapped(ons, offs) })
  }

  expect corrected_loads(5, day)[..morning.size] == corrected_loads(5, morning)
}

test "of two lowest points, the bus is taken to be empty at the first" {
  // The first try is -1, -1, 0 and 0. Splitting at the second -1 would give 0 at every stop.
  visits = [tapped(0, 1), tapped(1, 1), tapped(1, 1), counted(2, 4, 0)]
  expect corrected_loads(0, visits) == [0, 0, 1, 0]
}

test "it's the rounded spread that decides where the bus is empty" {
  // Exact shares are lowest at the fourth stop, and splitting there would give 3, 2, 1, 0 and 0.
  // Rounded ones give 3, 1, -1, -1 and 0, so it's split at the third. Both ways add five riders.
  visits = [tapped(1, 1), tapped(0, 3), tapped(0, 3), tapped(0, 1), counted(1, 1, 0)]
  expect corrected_loads(2, visits) == [3, 1, 0, 0, 0]
}

// README.md's rules, carried out as plainly as they can be, with none of the code's helpers. An
// empty bus is written down as one more head count, and the whole day is then worked out again.
//
// `full_at` is the seats, if people are only left when they're all taken. The bus is still at the
// last stop.
fn plain_loads(opening: Int, visits: [Visit], full_at: Int? = none) -> List<Int> {
  var counts = visits.map(visit => visit.head_count.map(riders => Int(riders)))
  for at in 0..visits.size - 1 {
    if visits[at].left_behind > 0 and counts[at] is none { counts[at] = full_at }
  }

  var loads = List<Int>()
  while loads.size < visits.size {
    from = loads.size
    to = (counts[from..].find_where(count => count is not none) else visits.size - from - 1) + from
    tried = plain_spread(loads.last() else opening, visits[from..to + 1], counts[to])
    lowest = tried.min() else panic("a stretch has a stop")
    if lowest >= 0 {
      loads.extend(tried)
    } else {
      counts[from + (tried.find(lowest) else panic("it's one of them"))] = 0
    }
  }

  loads
}

fn plain_spread(start: Int, visits: [Visit], count: Int?) -> List<Int> {
  by_taps = start + visits.sum(visit => Int(visit.ons) - visit.offs)
  missing = (count else by_taps) - by_taps
  is_idle = visits.all(visit => visit.ons == 0 and visit.offs == 0)
  weights = visits.map(visit => if is_idle { 1 } else { Int(visit.ons) + visit.offs })
  var shares = weights.map(weight => missing.abs() * weight / weights.sum())
  by_remainder = List
    .filled_by(visits.size, at => at)
    .sorted_by(at => (missing.abs() * weights[at] % weights.sum(), at))
    .reversed()
  for at in by_remainder[..missing.abs() - shares.sum()] { shares[at] += 1 }

  var loads = List<Int>(), load = start
  for at, visit in visits {
    load += Int(visit.ons) - visit.offs + if missing < 0 { -shares[at] } else { shares[at] }
    loads.push(load)
  }

  loads
}

// Only one stop in four or so has a count, so that the stretches are long enough to run empty.
test "any day is repaired as the plain rules say" (
  opening: Few,
  stops: List<(Few, Few, Few, Few)>,
) {
  visits = stops.map(((ons, offs, dice, riders)) => {
    if dice % 4 == 3 { counted(ons, offs, riders) } else { tapped(ons, offs) }
  })

  expect corrected_loads(opening, visits) == plain_loads(opening, visits)
}

test "any day with people left at the curb is repaired as the plain rules say" (
  is_ticked: Bool,
  seats: Few,
  stops: List<(Few, Few, Few, Few, Few)>,
  is_anyone_waiting: Bool,
) {
  visits = stops.map(((ons, offs, left, dice, riders)) => Visit {
    ons,
    offs,
    left_behind: if left % 3 == 1 { left } else { 0 },
    head_count: if dice % 4 == 3 { riders } else { none },
  })

  var made = day_of(visits, Route { ..town, seats: seats + 1, only_leaves_when_full: is_ticked })
  if is_anyone_waiting { made.tap(:left_behind, 1) }
  expect report.entries(made).map(entry => entry.load)
    == plain_loads(4, made.visits(), full_at: if is_ticked { seats + 1 } else { none })
}

test "every small stretch is repaired as the plain rules say" {
  set_time_limit(120s)
  kinds = [(0, 0), (1, 0), (0, 1), (0, 3), (2, 2), (4, 1)].map(((ons, offs)) => {
    tapped(Riders(ons), Riders(offs))
  })

  ends: List<Riders?> = [none, 0, 1, 5]
  for code in 0..6.pow(4) {
    var visits = List.filled_by(4, at => kinds[code / 6.pow(at) % 6])
    for end in ends {
      visits[3].head_count = end
      for opening in [0, 2] {
        expect corrected_loads(Riders(opening), visits) == plain_loads(opening, visits)
      }
    }
  }
}
