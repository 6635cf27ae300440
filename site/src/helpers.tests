import csv
import json
import test_tabs { BrowserTab, TestFile, becomes_true, css, open_tab, wait }
import time { Date, TimeOfDay }
import ./day { Day, LocalTime }
import ./route { Route }
import ./visit { Visit }

pub const town = Route { name: "Town", stops: ["Quay", "Castle", "Zoo"], seats: 20 }

// The same, with "We only leave people when full" ticked.
pub const full_town = Route { ..town, only_leaves_when_full: true }

const january_8 = Date { year: 2027, month: 1, day: 8 }

// A time of day, in minutes, on the date that the tests' days have.
pub fn at_minute(minute: Int) -> LocalTime {
  LocalTime { date: january_8, time: TimeOfDay.from_ms_since_midnight(minute % 1440 * 60_000) }
}

// A day on which the bus has made these visits and left them, at ten-minute intervals from 9:00.
pub fn day_of(visits: [Visit], on_route: Route = town) -> Day {
  var made = Day(on_route, january_8, 4)
  for at, call in visits {
    for _ in 0..call.ons { made.tap(:ons, 1) }
    for _ in 0..call.offs { made.tap(:offs, 1) }
    for _ in 0..call.left_behind { made.tap(:left_behind, 1) }
    now = at_minute(540 + 10 * at)
    made.depart(now)
    if call.head_count is some(riders) { made.count_heads(at + 1, riders, now) }
  }

  made
}

// The tests' worked example. It opens with 4 aboard, and the bus is now on lap 3, near the Castle.
// The first count finds 4 more than the taps, shared 10 : 5 : 5 as +2 +1 +1.
// The second finds 3 fewer, shared 8 : 2 : 12 : 4 as -1 0 -1 -1.
pub fn worked_day() -> Day {
  day_of([
    Visit { ons: 10 },
    Visit { ons: 4, offs: 1, left_behind: 3 },
    Visit { offs: 5, head_count: 16 },
    Visit { ons: 6, offs: 2, left_behind: 2 },
    Visit { ons: 1, offs: 1, left_behind: 7 },
    Visit { ons: 2, offs: 10 },
    Visit { ons: 3, offs: 1, head_count: 11 },
  ])
}

// One lap, whose count finds 4 more than the taps. Its fixes are +2 +1 +1, and its loads 16,
// 20, 16.
pub fn counted_lap() -> Day {
  day_of([Visit { ons: 10 }, Visit { ons: 4, offs: 1 }, Visit { offs: 5, head_count: 16 }])
}

// Three were left at the Castle, and the bus is now at the Zoo. The taps give 14 and 17. On
// `full_town`, the fixes are +2 +1, and the loads 16 and 20.
pub fn left_at_castle(on_route: Route) -> Day {
  day_of([Visit { ons: 10 }, Visit { ons: 4, offs: 1, left_behind: 3 }], on_route)
}

// A day that left this many at each call, and is still at the last. The bus pulled away every ten
// minutes, from this many minutes past 9:00.
pub fn day_leaving(left: [Int], on_route: Route = town, minutes_late: Int = 0) -> Day {
  var made = day_of([], on_route)
  for at, people in left {
    for _ in 0..people { made.tap(:left_behind, 1) }
    if at + 1 < left.size { made.depart(at_minute(540 + minutes_late + 10 * at)) }
  }

  made
}

// Opens the page with this day already saved.
pub fn open_on(saved: Day) -> BrowserTab {
  tab = open_tab("/")
  tab.store(:unsent, "day", json.encode(saved))
  tab.reload()
  tab
}

pub fn click_times(tab: BrowserTab, target: Str, times: Int) {
  for _ in 0..times { tab.click(target) }
}

// Taps these at the current stop, and stays there.
pub fn count_stop(tab: BrowserTab, ons: Int = 0, offs: Int = 0, left: Int = 0) {
  click_times(tab, "Rider on", ons)
  click_times(tab, "Rider off", offs)
  click_times(tab, "Left at the curb", left)
}

// Presses Next stop, slowly enough that no press is taken for a double tap.
pub fn pull_away(tab: BrowserTab, times: Int = 1) {
  for _ in 0..times {
    wait(500ms)
    tab.click("Next stop")
  }
}

// Fills in a head count's dialog that's already open.
pub fn save_count(tab: BrowserTab, riders: Int) {
  tab.type("Riders aboard", "{riders}")
  tab.click("Save count")
}

pub fn make_head_count(tab: BrowserTab, riders: Int) {
  tab.click("Head count")
  save_count(tab, riders)
}

pub fn pick_lap(tab: BrowserTab, lap: Int) { tab.click(css("[role=tab] b", text: "Lap {lap}")) }

pub fn flip_box(tab: BrowserTab) {
  for step in ["Route", "We only leave people when full", "Save route"] { tab.click(step) }
}

// Goes from the sample to a day on these stops, with 20 seats.
pub fn start_own_day(tab: BrowserTab, stops: [Text], aboard: Int = 0) {
  tab.click("Start your own")
  tab.type("Seats on the bus", "20")
  tab.type("Aboard at the start", "{aboard}")
  for at, name in stops { tab.type("Stop {at + 1}", name) }
  tab.click("Start counting")
}

pub fn start_new_day(tab: BrowserTab) {
  tab.click("New day")
  tab.click("Start counting")
}

// What the counter says, from top to bottom.
pub data Reading {
  whereabouts: Text,
  stop: Text,
  aboard: Text,
  offs: Text,
  ons: Text,
  left: Text,
  next_stop: Text,
}

pub fn counter_shown(tab: BrowserTab) -> Reading {
  [whereabouts, stop, aboard, offs, ons, left, next_stop] =
    tab.texts(css(".whereabouts, .blind h2, .load, .pad b, #next-name")) else panic("it has seven")
  Reading { whereabouts, stop, aboard, offs, ons, left, next_stop }
}

// Presses a button and waits for its file, since only ten downloads can begin in 1.2 seconds.
pub fn downloaded_file(tab: BrowserTab, button: Str) -> TestFile {
  earlier = tab.downloads().size
  tab.click(button)
  expect becomes_true(2s, () => tab.downloads().size == earlier + 1)
  tab.downloads()[earlier]
}

// The first row has the headings.
pub fn downloaded_rows(tab: BrowserTab, button: Str) -> List<Text> {
  downloaded_file(tab, button).text().lines().map(line => Text(line))
}

pub fn downloaded_column(tab: BrowserTab, button: Str, heading: Str) -> List<Text> {
  rows = csv.rows(downloaded_file(tab, button).text(), ',')
  column = rows[0].find(heading) else panic("it's one of the headings")
  rows[1..].map(row => row[column])
}

// How many were tapped on and left behind, on each kept day that's listed.
pub fn kept_totals(tab: BrowserTab) -> List<Text> {
  tab.texts(css("#kept :is(.boarded, .stranded)")).chunks(2).map(cells => cells.join(" "))
}

// Each row of a preview's table of changes: its lap, stop, Fix and Load.
pub fn changes_shown(tab: BrowserTab) -> List<Text> {
  tab.texts(css(".effect tbody td")).chunks(4).map(cells => cells.join(" | "))
}

// A lap's fixes, and then its loads.
pub fn lap_figures(tab: BrowserTab, lap: Int) -> List<Text> {
  pick_lap(tab, lap)
  [".lap-table .fix", ".lap-table .leaving"].map(cells => tab.texts(css(cells)).join(" "))
}

// An attribute of each of some elements, which have to be all those of their tag in their parent.
pub fn attributes(tab: BrowserTab, selector: Str, name: Str) -> List<Text> {
  List.filled_by(tab.count(css(selector)), at => {
    tab.attribute(css("{selector}:nth-of-type({at + 1})"), name) else "none"
  })
}

// A day on a route whose names are all long.
pub fn long_day(stops: Int, laps: Int) -> Day {
  names = List.filled_by(stops, stop => "National Museum of Natural History, gate {stop + 1}")
  visits = List.filled_by(stops * laps, at => Visit {
    ons: at * 7 % 12,
    offs: at * 5 % 11,
    left_behind: if at % 13 == 4 { at % 9 } else { 0 },
    head_count: if at % 17 == 0 { 30 + at % 40 } else { none },
  })

  day_of(visits, Route {
    name: "The Grand Panoramic Tour of the Old City",
    stops: names,
    seats: 70,
  })
}
