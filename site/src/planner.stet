// The extra bus that the guide has in mind, and the advice that follows from it.
import storage
import ./advice { Assumptions, Reach }
import ./route { Seats }
import ./state

live assumptions = storage.slot("extra-bus", Assumptions {})

pub live bus = @assumptions.value.bus_for(state.today.route)

// A kept day may have had fewer stops than today, or a bus with other seats.
pub live shown_bus = @assumptions.value.bus_for(state.shown.route)
pub live demand = advice.demand_by_stop(state.shown, @shown_bus)
pub live best = advice.advise(state.shown, @shown_bus)

pub fn set_reach(stops: Int) {
  reach = Reach.of(stops) else return
  @assumptions.change(it => it.reach = reach)
}

pub fn set_seats(count: Int) {
  seats = Seats.of(count) else return
  @assumptions.change(it => it.seats = seats)
}
