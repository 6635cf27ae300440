import json
import test_tabs { BrowserTab, css, open_tab }
import ./helpers {
  Reading, count_stop, counter_shown, day_of, downloaded_rows, flip_box, full_town, lap_figures,
  left_at_castle, make_head_count, open_on, start_new_day, town,
}
import ./route { Route }

with test_tabs

const box = "We only leave people when full"

fn count_as_far_as_the_zoo(tab: BrowserTab) {
  count_stop(tab, ons: 10)
  tab.click("Next stop")
  count_stop(tab, ons: 4, offs: 1, left: 3)
  tab.click("Next stop")
}

// A lap's fixes, its loads, and the stops that are marked Full.
fn lap_shown(tab: BrowserTab, lap: Int) -> List<Text> {
  figures = lap_figures(tab, lap)
  figures + [tab.texts(css(".lap-table tr:has(.full-mark) .stop-name span")).join(" ")]
}

test "a stop where people were left is full once the bus pulls away, and isn't a head count" {
  tab = open_on(day_of([], full_town))
  count_as_far_as_the_zoo(tab)
  expect lap_shown(tab, 1) == ["+2 +1 0", "16 20 20", "Castle"] and tab.is_visible("Full")
  expect tab.texts(css(".load, #last-count")) == ["20", "2 stops since the last"]
  expect tab.count(css(".count-dot, .ring .counted, td .count.made")) == 0
  expect downloaded_rows(tab, "Download")[2] == "1,Castle,09:00,1,4,1,20,,3,17"
  tab.click("Undo")
  expect lap_shown(tab, 1) == ["0 0", "14 17", ""] and counter_shown(tab).aboard == "17"

  // A count of the guide's own does get its three marks.
  make_head_count(tab, 20)
  expect tab.count(css(".count-dot, .ring .counted, td .count.made")) == 3
}

test "unticking the box reworks the figures, as one step of Undo" {
  tab = open_on(left_at_castle(full_town))
  count_stop(tab, offs: 5)
  make_head_count(tab, 13)
  flip_box(tab)
  expect lap_shown(tab, 1) == ["+1 0 0", "15 18 13", ""]
  tab.click("Undo")
  expect lap_shown(tab, 1) == ["+2 +1 −2", "16 20 13", "Castle"]
}

test "taps past the seats are taken off, and other seats rework the figures" {
  tab = open_on(day_of([Visit { ons: 12 }, Visit { ons: 7, offs: 1, left_behind: 2 }], full_town))
  expect lap_shown(tab, 1) == ["−1 −1 0", "15 20 20", "Castle"]
  tab.click("Route")
  tab.type("Seats on the bus", "24")
  tab.click("Save route")
  tab.click("Undo")
  expect lap_figures(tab, 1)[1] == "15 20 20" and tab.is_disabled("Undo")
  tab.click("Redo")
  for _ in 0..2 {
    expect lap_shown(tab, 1) == ["+1 +1 0", "17 24 24", "Castle"]
    tab.reload()
  }
}

test "a full bus carries into the next lap, where a full stop leaves the lap before as it was" {
  visits = [Visit { ons: 10, head_count: 15 }, Visit { ons: 2 }, Visit { ons: 1, left_behind: 4 }]
  tab = open_on(day_of(visits, full_town))
  expect lap_shown(tab, 1) == ["+1 +1 +1", "15 18 20", "Zoo"]
  count_stop(tab, ons: 2, offs: 3, left: 1)
  tab.click("Next stop")
  expect lap_shown(tab, 2) == ["+1 0", "20 20", "Quay"] and tab.is_visible("20 carried in")
  expect lap_shown(tab, 1) == ["+1 +1 +1", "15 18 20", "Zoo"]
}

test "the box is off in the sample, and in the form that it leads to" {
  tab = open_tab("/")
  tab.click(each("Route", "Start your own"))
  expect not tab.is_checked(box) and tab.count(css(".full-mark")) == 0
}

test "the help mentions the box, and the table's note does once it's ticked" {
  tab = open_on(left_at_castle(town))
  expect not tab.has_text(css(".lap-table p"), "match the seats")
  flip_box(tab)
  expect tab.has_text(css(".lap-table p"), "match the seats")
  tab.click("How it works")
  expect tab.has_text(css("dialog"), "only leave people when full")
}

// As the version before the box saved it.
const earlier_day = `{"route":{"name":"Town","stops":["Quay","Castle","Zoo"],"seats":20},"date":"2027-01-08","opening":4,"past":[{"ons":10,"offs":0,"left_behind":0,"departed":"09:00:00"},{"ons":4,"offs":1,"left_behind":3,"departed":"09:10:00"}],"current":{"ons":0,"offs":0,"left_behind":0},"id":"earlier"}`

fn open_kept_day(tab: BrowserTab, row: Int) {
  tab.click(css("#kept tbody tr:nth-child({row}) .when"))
}

test "a day that was saved before has the box off, and each kept day goes by its own" {
  tab = open_tab("/")
  tab.store(:unsent, "day", earlier_day)
  tab.reload()
  expect lap_shown(tab, 1) == ["0 0 0", "14 17 17", ""]
  tab.click("New day")
  expect not tab.is_checked(box)
  tab.click(box)
  tab.type("Aboard at the start", "4")
  tab.click("Start counting")
  count_as_far_as_the_zoo(tab)
  expect lap_shown(tab, 1) == ["+2 +1 0", "16 20 20", "Castle"]
  open_kept_day(tab, 1)
  expect lap_shown(tab, 1) == ["0 0 0", "14 17 17", ""]
  expect tab.texts(css(".run-place, .plan-total b")) == ["6 of the 6", "Castle on lap 1"]
  expect downloaded_rows(tab, "Download the ticked days").filter(row => row.contains("Castle"))
    == ["1,2027-01-08,1,Castle,09:10,1,4,0,17,,3,17", "2,2027-03-01,1,Castle,09:00,1,4,1,20,,3,17"]

  tab.click("New day")
  expect tab.is_checked(box)
  tab.click(box)
  tab.click("Start counting")
  tab.reload()
  open_kept_day(tab, 1)
  expect lap_shown(tab, 1) == ["+2 +1 0", "16 20 20", "Castle"]
  tab.click("Route")
  expect not tab.is_checked(box)
}

test "a day that was kept before has the box off, whatever today has" {
  tab = open_on(left_at_castle(full_town))
  tab.store_file("kept/earlier", (`{"id":"earlier","rank":1,"day":` + earlier_day + `}`).bytes)
  tab.reload()
  open_kept_day(tab, 1)
  expect lap_shown(tab, 1) == ["0 0 0", "14 17 17", ""]
}

test "the stop that a kept day ended at was never left, so it isn't full" {
  tab = open_on(day_of([], full_town))
  count_stop(tab, left: 2)
  start_new_day(tab)
  open_kept_day(tab, 1)
  expect lap_shown(tab, 1) == ["0", "4", ""]
}

test "the box changes no tap, and nothing in the advice or the plan" {
  tab = open_on(left_at_castle(town))
  unaffected = css(".headline, #extra-bus, #plan, .lap-table :is(.offs, .ons, .waiting)")
  before = tab.texts(unaffected)
  flip_box(tab)
  expect tab.texts(unaffected) == before and before.size == 12
  expect tab.stored(:unsent, "day") == json.encode(left_at_castle(full_town))
  expect counter_shown(tab).aboard == "20"
}

test "on a phone, every Full mark is in view beside the longest names" {
  set_time_limit(120s)
  name = each("W".repeat(38), "National Museum of Natural History, no")
  stops = List.filled_by(12, stop => name + stop.zero_pad(2))
  visits = List.filled(12, Visit { ons: 120, offs: 240, left_behind: 100 })
  tab = open_on(day_of(visits, Route { ..full_town, stops, seats: 120 }))
  tab.resize(360, 780)
  expect lap_figures(tab, 1)[0].starts_with("+236 +120")
  frame = tab.bounding_box(css(".lap-table .compact-table"))
  marks = tab.bounding_boxes(css(".full-mark"))
  expect marks.size == 12 and not tab.overflows_horizontally(css("html"))
  for mark in marks {
    expect frame.x <= mark.x and mark.x + mark.width <= min(frame.x + frame.width, 360.0)
  }
}

test "counting goes on however many full stops a day has" {
  set_time_limit(120s)
  stops = List.filled_by(60, stop => "Stop {stop}")
  tab = open_on(day_of(List.filled(9000, Visit { left_behind: 1 }), Route { ..full_town, stops }))
  tab.click("Rider off")
  expect counter_shown(tab) is Reading { whereabouts: "Lap 151 · Stop 1 of 60", aboard: "19", .. }
}
