import ./helpers { at_minute, town }

const noon = at_minute(12 * 60)

test "positions run on round the laps" {
  expect [0, 2, 3, 7].map(at => (town.lap_at(at), town.name_at(at)))
    == [(1, "Quay"), (1, "Zoo"), (2, "Quay"), (3, "Castle")]
}

test "a tally stays from 0 to 999" {
  var day = Day(town, none, 0)
  day.tap(:offs, -1)
  for _ in 0..1000 { day.tap(:ons, 1) }
  expect day.current == Visit { ons: 999 }
}

test "a count before any tap is the opening load" {
  var day = Day(town, none, 0)
  day.count_heads(day.stops_made(), 7, noon)
  expect day.opening == 7 and day.position() == 0
}

test "a count after taps closes the stop, so later taps go to the next one" {
  var day = Day(town, none, 0)
  day.tap(:ons, 1)
  day.count_heads(day.stops_made(), 7, noon)
  day.tap(:ons, 1)
  expect day.visits() == [Visit { ons: 1, head_count: 7, departed: noon.time }, Visit { ons: 1 }]
}

test "a count on the way to a stop belongs to the stop before" {
  var day = Day(town, none, 0)
  day.depart(noon)
  day.count_heads(day.stops_made(), 7, noon)
  expect day.visits() == [Visit { head_count: 7, departed: noon.time }, Visit {}]
  day.remove_head_count(1)
  expect day.visits() == [Visit { departed: noon.time }, Visit {}]
}

test "the number of stops is fixed by the first tap" {
  var day = Day(town, none, 0)
  shorter = Route { ..town, stops: ["Quay", "Zoo"] }
  expect day.can_take(shorter)
  day.tap(:left_behind, 1)
  expect not day.can_take(shorter) and day.can_take(Route { ..town, name: "City" })
}

test "a saved day reads back, but not with a head count at an open stop" {
  var day = Day(town, Date.of(2027, 1, 8), 3)
  day.count_heads(1, 7, noon)
  day.tap(:ons, 1)
  saved = json.encode(day)
  expect json.try_decode<Day>(saved) == day
  expect json.try_decode<Day>(saved.replace(`"current":{`, `"current":{"head_count":1,`)) is none
}
