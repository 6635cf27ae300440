// What the guide writes down each time that the bus calls at a stop.
import json { Json }
import time { TimeOfDay }

// This is several times what the largest bus holds, so it only turns away a slip of the thumb.
pub const max_riders = 999

pub type Riders = Int where 0 <= it <= max_riders, "Give a whole number from 0 to 999."

pub data Visit {
  ons: Riders = 0,
  offs: Riders = 0,
  left_behind: Riders = 0,
  // A head count is of the riders aboard once the bus has pulled away from this stop.
  head_count: Riders? = none,
  departed: TimeOfDay? = none,
}

pub Visit is Json

// How busy the stop was.
pub fn Visit.taps(self) -> Int { @ons + @offs }

// How much the load changed, if every tap was right.
pub fn Visit.net(self) -> Int { @ons - @offs }

// How many were left at each of these, which is all that an extra bus goes by.
pub fn left_waiting(visits: [Visit]) -> List<Riders> { visits.map(visit => visit.left_behind) }
