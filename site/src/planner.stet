// The extra bus that the guide has in mind, and the advice that follows from it.
import storage
import ./advice { Assumptions, Reach }
import ./route { Seats }
import ./state

live assumptions = storage.slot("extra-bus", Assumptions {})

pub live bus = @assumptions.value.bus_for(state.today.route)
pub live demand = advice.demand_by_stop(state.today, @bus)
pub live best = advice.advise(state.today, @bus)

pub fn set_reach(stops: Int) {
  reach = Reach.of(stops) else return
  @assumptions.change(it => it.reach = reach)
}

pub fn set_seats(count: Int) {
  seats = Seats.of(count) else return
  @assumptions.change(it => it.seats = seats)
}
