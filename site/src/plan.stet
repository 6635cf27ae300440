// Which runs of the extra bus are worth booking, day after day.
import fields
import ./pool { Call }
import ./relief
import ./runs { best_runs }

pub const max_spare = 12

pub type Spare = Int where 1 <= it <= max_spare

pub data Run { key position: Size, call: Call }

pub Run is fields.Fields

pub data Plan {
  runs: List<Run>,
  pickups: Int,
  left_behind: Int,
  // The best stop to join at on every lap.
  stop: Size,
  stop_pickups: Int,
}

// This is none if nobody was left behind.
pub fn plan_for(calls: [Call], stops: Size, reach: Size, spare: Spare) -> Plan? {
  require stops >= 1 and reach >= 1

  picked_up = by_stop(calls.map(call => call.pickups), stops)
  stop = try relief.best_of(picked_up, by_stop(calls.map(call => call.left_behind), stops))
  chosen = best_runs(calls, reach, spare).map(position => Run { position, call: calls[position] })
  Plan {
    pickups: chosen.sum(run => run.call.pickups),
    runs: chosen,
    left_behind: calls.sum(call => call.left_behind),
    stop,
    stop_pickups: picked_up[stop],
  }
}

// Adds up each stop's figures over the laps.
fn by_stop(figures: [Int], stops: Size) -> List<Int> {
  var totals = List.filled(stops, 0)
  for at, figure in figures { totals[at % stops] += figure }
  totals
}
