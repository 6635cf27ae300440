// "We only leave people when full" makes no difference to the extra bus. This is only for proofs.
import ./advice { Assumptions, advise, demand_by_stop }
import ./day { Day }
import ./pool { Call, with_day }
import ./route { Route }

// Two days that differ only in the box have the same extra bus and the same advice, and add the
// same to the calls that the plan is made from.
pub proof fn box_changes_no_advice(one: Day, other: Day, assumed: Assumptions, calls: [Call]) {
  require other.past == one.past and other.current == one.current
  require other.route
    == Route { ..one.route, only_leaves_when_full: other.route.only_leaves_when_full }

  spec bus = assumed.bus_for(one.route)
  claim assumed.bus_for(other.route) == bus
  claim advise(other, bus) == advise(one, bus)
  claim demand_by_stop(other, bus) == demand_by_stop(one, bus)
  claim with_day(calls, other, bus) == with_day(calls, one, bus)
}
