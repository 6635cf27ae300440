// A circular route, and the bus that runs on it.
import json { Json }

pub const min_stops = 2

// Past this, the stops no longer fit round the drawing of a lap.
pub const max_stops = 60

pub type Seats = Int where 1 <= it <= 999, "Give a whole number from 1 to 999."

pub data Route { name: Text, stops: List<Text>, seats: Seats, only_leaves_when_full: Bool = false }
  where min_stops <= stops.size <= max_stops

pub Route is Json

// A position counts the stops made since the day began, from 0, and runs on through the laps.
pub fn Route.stop_at(self, position: Size) -> Size { position % @stops.size }

pub fn Route.name_at(self, position: Size) -> Text { @stops[@stop_at(position)] }

// Laps are numbered from 1, as people count them.
pub fn Route.lap_at(self, position: Size) -> Int { position / @stops.size + 1 }
