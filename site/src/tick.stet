// Which days the plan is made from.
import json { Json }
import unicode
import ./day { DayId }

// A day is barred if it can't be lined up with today.
pub type Tick = ticked | unticked | barred

// A tick is for the stops that today's route had when it was put on.
pub type Choice = ticked(for_stops: List<Text>) | unticked
pub Choice is Json

// The latest choice for each day that the guide has ticked or unticked by hand.
pub data Choices { by_day: Map<DayId, Choice> = Map() }

pub Choices is Json {
  is_saved = true
  version = 2

  // An old tick doesn't say which stops it was for, so its day goes by its names.
  fn upgrade(take old: ChoicesV1) -> Choices {
    var by_day = Map<DayId, Choice>()
    for id, is_ticked in old.by_day {
      if not is_ticked { by_day[id] = :unticked }
    }

    Choices { by_day }
  }
}

data ChoicesV1 { by_day: Map<DayId, Bool> = Map() }
pub ChoicesV1 is Json

spec fn are_same_stops(these: [Text], those: [Text]) -> Bool {
  these.size == those.size
    and every at, name in these { unicode.name_key(name) == unicode.name_key(those[at]) }
}

pub fn tick_for(stops: [Text], todays_stops: [Text], choice: Choice?) -> Tick {
  spec lines_up = stops.size == todays_stops.size
  spec has_same_names = are_same_stops(stops, todays_stops)
  spec is_vouched_for =
    choice is some(:ticked(for_stops)) and are_same_stops(for_stops, todays_stops)

  claim (result == :barred) == not lines_up
  claim (result == :ticked)
    == (lines_up and choice != :unticked and (has_same_names or is_vouched_for))

  if stops.size != todays_stops.size { return :barred }
  if choice == :unticked { return :unticked }
  todays_keys = keys_of(todays_stops)
  if choice is some(:ticked(for_stops)) and keys_of(for_stops) == todays_keys { return :ticked }
  if keys_of(stops) == todays_keys { :ticked } else { :unticked }
}

fn keys_of(names: [Text]) -> List<Text> { names.map(name => unicode.name_key(name)) }

expect tick_for(["ÉCOLE", "zoo"], ["École", "Zoo"], none) == :ticked
expect tick_for(["Zoo", "École"], ["École", "Zoo"], none) == :unticked
