// Which days the plan is made from.
import json { Json }
import unicode
import ./day { DayId }

// A day is barred if it can't be lined up with today.
pub type Tick = ticked | unticked | barred

// The days that the guide has ticked or unticked by hand.
pub data Choices { by_day: Map<DayId, Bool> = Map() }
pub Choices is Json

pub fn tick_for(stops: [Text], todays_stops: [Text], choice: Bool?) -> Tick {
  spec lines_up = stops.size == todays_stops.size
  spec has_same_names = lines_up
    and every at, name in stops { unicode.name_key(name) == unicode.name_key(todays_stops[at]) }

  claim (result == :barred) == not lines_up
  claim (result == :ticked) == (lines_up and (choice else has_same_names))

  if stops.size != todays_stops.size { return :barred }
  is_wanted = choice else (keys_of(stops) == keys_of(todays_stops))
  if is_wanted { :ticked } else { :unticked }
}

fn keys_of(names: [Text]) -> List<Text> { names.map(name => unicode.name_key(name)) }

expect tick_for(["ÉCOLE", "zoo"], ["École", "Zoo"], none) == :ticked
expect tick_for(["Zoo", "École"], ["École", "Zoo"], none) == :unticked
