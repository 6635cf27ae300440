// Which runs of the extra bus are worth booking, day after day.
import fields
import ./pool { Call }
import ./relief
import ./run_sets { is_best, pickups }
import ./runs { best_runs }

pub const max_spare = 12

pub type Spare = Int where 1 <= it <= max_spare

pub data Run { key position: Size, call: Call }

pub Run is fields.Fields

pub data Plan {
  runs: List<Run>,
  pickups: Int,
  left_behind: Int,
  // The best stop to join at on every lap.
  stop: Size,
  stop_pickups: Int,
}

// This is none if nobody was left behind.
pub fn plan_for(calls: [Call], stops: Size, reach: Size, spare: Spare) -> Plan? {
  require stops >= 1 and reach >= 1
  claim if result is some(made) {
    joins = made.runs.map(run => run.position)
    is_best(calls, reach, spare, 0, joins)
      and (every run in made.runs { calls.get(run.position) == run.call })
      and made.pickups == pickups(calls, joins)
      and made.left_behind == calls.sum(call => call.left_behind)
  }

  // No stop picks up more on every lap. In a tie, it's where more were left, and then the earlier.
  spec pickups_at = calls.map(call => call.pickups)
  spec left_at = calls.map(call => call.left_behind)
  claim (result is none) == every stop in 0..stops { stop_total(pickups_at, stops, stop) <= 0 }
  claim if result is some(made) {
    made.stop < stops
      and made.stop_pickups == stop_total(pickups_at, stops, made.stop)
      and every stop in 0..stops {
        (stop_total(pickups_at, stops, stop), stop_total(left_at, stops, stop), -stop)
          <= (made.stop_pickups, stop_total(left_at, stops, made.stop), -made.stop)
      }
  }

  picked_up = by_stop(calls.map(call => call.pickups), stops)
  stop = try relief.best_of(picked_up, by_stop(calls.map(call => call.left_behind), stops))
  chosen = best_runs(calls, reach, spare).map(position => Run { position, call: calls[position] })
  Plan {
    pickups: chosen.sum(run => run.call.pickups),
    runs: chosen,
    left_behind: calls.sum(call => call.left_behind),
    stop,
    stop_pickups: picked_up[stop],
  }
}

spec fn stop_total(figures: [Int], stops: Int, stop: Int) -> Int {
  require stops >= 1

  range_list(0, figures.size).sum(at => if at % stops == stop { figures[at] } else { 0 })
}

// Adds up each stop's figures over the laps.
fn by_stop(figures: [Int], stops: Size) -> List<Int> {
  require stops >= 1
  claim result.size == stops
  claim every stop, total in result { total == stop_total(figures, stops, stop) }

  var totals = List.filled(stops, 0)
  for at, figure in figures {
    invariant every stop, total in totals {
      total == range_list(0, at).sum(done => if done % stops == stop { figures[done] } else { 0 })
    }

    totals[at % stops] += figure
  }

  totals
}
