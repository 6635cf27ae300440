import json
import test_tabs { BrowserTab, becomes_true, css, open_tab }
import ./day { Day }
import ./helpers { day_leaving, day_of, downloaded_rows, start_new_day, town }
import ./kept { KeptDay }
import ./route { Route }
import ./visit { Visit }

with test_tabs

const spare = "Runs a day that we can spare"

// Each of the days but the last is ended by New day. The extra bus has 10 seats.
fn open_after(days: [Day], reach: Int) -> BrowserTab {
  tab = open_tab("/")
  for at, counted in days {
    if at > 0 { start_new_day(tab) }
    tab.store(:unsent, "day", json.encode(counted))
  }

  tab.type("Stops that the extra bus serves", "{reach}")
  tab.type("Its seats", "10")
  tab.press("enter")
  tab
}

// Each run, then the total, and then the best stop for every lap.
fn plan_shown(tab: BrowserTab) -> List<Text> {
  runs = List.filled_by(tab.count(css("#plan tbody tr")), at => {
    tab.texts(css("#plan tbody tr:nth-child({at + 1}) :is(b, small)")).join(" | ")
  })

  runs + tab.texts(css(".plan-total b")) + [tab.texts(css(".every-lap b")).join(" ")]
}

// Rows are numbered from 1, newest first.
fn tick(row: Int) -> Text { css("#kept tbody tr:nth-child({row}) input") }

test "with more runs to spare, the plan isn't just the best run and then the next best" {
  tab = open_after([day_leaving([4, 5, 5, 4])], reach: 2)
  two_runs: List<Text> = [
    "Quay on lap 1 | at 9:00 AM | 9 | on 1 of the 1 day",
    "Zoo on lap 1 | at 9:20 AM | 9 | on 1 of the 1 day",
    "18 of the 18",
    "Quay 13",
  ]
  expect tab.value(spare) == "3" and plan_shown(tab) == two_runs
  tab.type(spare, "2")
  expect plan_shown(tab) == two_runs
  tab.type(spare, "1")
  tab.reload()
  expect plan_shown(tab)
    == ["Castle on lap 1 | at 9:10 AM | 10 | on 1 of the 1 day", "10 of the 18", "Quay 13"]
  expect tab.texts(css(".once p")) == ["Join at Castle on lap 1, at 9:10 AM, to pick up 10."]
}

fn open_after_coach_party() -> BrowserTab {
  days = [
    day_leaving([0, 0, 30]),
    day_leaving([7, 0], minutes_late: 5),
    day_leaving([7, 0], minutes_late: 20),
  ]
  tab = open_after(days, reach: 1)
  tab.type(spare, "1")
  tab
}

test "one coach party doesn't sway the plan, and a day that's unticked stays so" {
  tab = open_after_coach_party()
  expect plan_shown(tab) == [
    "Quay on lap 1 | between 9:00 AM and 9:20 AM | 14 | on 2 of the 3 days",
    "14 of the 44",
    "Quay 14",
  ]
  tab.click(tick(1))
  for _ in 0..2 {
    expect plan_shown(tab) == ["Zoo on lap 1 | 10 | on 1 of the 2 days", "10 of the 37", "Zoo 10"]
    tab.reload()
  }
}

test "days are lined up by lap and stop, and nobody waits at a call that was never reached" {
  tab = open_after([day_leaving([0, 0, 5, 0]), day_leaving([0, 0, 0, 0, 0, 5])], reach: 2)
  first = "Zoo on lap 1 | at 9:20 AM | 5 | on 1 of the 2 days"
  expect plan_shown(tab)
    == [first, "Zoo on lap 2 | 5 | on 1 of the 2 days", "10 of the 10", "Zoo 10"]
  tab.type(spare, "1")
  expect plan_shown(tab) == [first, "5 of the 10", "Zoo 10"]
}

test "a day is ticked at first if it has today's names, and can't be if it has more stops" {
  days = [
    day_leaving([0, 3], Route { ..town, stops: ["QUAY", "castle", "Zoo"] }),
    day_leaving([0, 4], Route { ..town, stops: ["Quay", "Fort", "Zoo"] }),
    day_leaving([0, 0, 0, 9], Route { ..town, stops: ["Quay", "Castle", "Zoo", "Pier"] }),
    day_of([]),
  ]
  tab = open_after(days, reach: 1)
  expect [3, 2, 1].map(row => tab.is_checked(tick(row))) == [true, false, false]
  expect tab.is_disabled(tick(1))
  expect tab.texts(css(".barred")) == ["Can't be ticked: it has 4 stops, and today's route has 3."]
  expect plan_shown(tab) == ["Castle on lap 1 | 3 | on 1 of the 2 days", "3 of the 3", "Castle 3"]
  tab.click(tick(2))
  tab.click(css("#kept tbody tr:nth-child(2) .when"))
  expect tab.texts(css(".stop-name span")) == ["Quay", "Fort"]
  expect plan_shown(tab) == ["Castle on lap 1 | 7 | on 2 of the 3 days", "7 of the 7", "Castle 7"]
  for row in [2, 3] { tab.click(tick(row)) }
  expect tab.has_text(css("#plan"), "Nobody was left behind on the 1 day ticked")
  tab.click("Include today")
  expect tab.has_text(css("#plan"), "No day is ticked")
}

test "ticks follow today's route, and a choice waits while its day can't be ticked" {
  tab = open_after([day_leaving([1]), day_leaving([2]), day_of([])], reach: 1)
  for _ in 0..2 { tab.click(tick(1)) }
  tab.click("Route")
  tab.type("Stop 1", "Zoo")
  tab.click("Save route")
  expect not tab.is_checked(tick(1))
  tab.click(tick(1))
  renamed: List<Text> = [
    "Zoo (stop 1) on lap 1 | 2 | on 1 of the 2 days",
    "2 of the 2",
    "Zoo (stop 1) 2",
  ]
  expect plan_shown(tab) == renamed
  for step in ["Route", "Remove stop 3", "Save route"] { tab.click(step) }
  expect not tab.is_checked(tick(1)) and tab.has_text(css("#plan"), "Nobody was left behind")
  tab.click("Undo")
  expect plan_shown(tab) == renamed
}

fn start_day_on(tab: BrowserTab, stops: [Str]) {
  tab.click("New day")
  for at, name in stops { tab.type("Stop {at + 1}", name) }
  tab.click("Start counting")
}

test "a tick by hand holds only on the route that it was made on, and an untick on every route" {
  set_time_limit(120s)
  (quay, airport, mill) =
    (["Quay", "Castle", "Zoo"], ["Airport", "Museum", "Beach"], ["Mill", "Bridge", "Park"])
  tab = open_after([day_leaving([9, 0])], reach: 1)
  for _ in 0..2 { tab.click("Include today") }
  start_day_on(tab, airport)
  expect not tab.is_checked(tick(1)) and tab.has_text(css("#plan"), "there are no runs to book")
  tab.click(tick(1))
  for _ in 0..2 {
    expect tab.texts(css(".run-place, .run-pickups")) == ["Airport on lap 1", "9"]
    tab.reload()
  }

  for (stops, is_ticked) in [(mill, false), (["airport", "museum", "beach"], true), (quay, true)] {
    start_day_on(tab, stops)
    expect tab.is_checked(tick(1)) == is_ticked
  }

  tab.click(tick(1))
  for stops in [airport, mill, quay] {
    start_day_on(tab, stops)
    expect not tab.is_checked(tick(1))
  }
}

test "of the choices that an earlier version saved, only the unticks are kept" {
  tab = open_after([day_leaving([1])], reach: 1)
  other_route = Route { ..town, stops: ["Mill", "Bridge", "Park"] }
  for rank, on_route in [town, other_route, town] {
    record = KeptDay { id: "{rank}", rank, day: day_leaving([2], on_route) }
    tab.store_file("kept/{rank}", json.encode(record).bytes)
  }

  tab.store(:local, "ticks", `{"by_day":{"0":false,"1":true,"2":true}}`)
  for _ in 0..2 {
    tab.reload()
    expect [3, 2, 1].map(row => tab.is_checked(tick(row))) == [false, false, true]

    // This saves them again, as this version does.
    tab.click("Include today")
  }
}

test "a choice stays with its day through Undo, New day and a reload, in every tab" {
  tab = open_after([day_leaving([4])], reach: 1)
  for step in ["Rider on", "Include today", "Undo"] { tab.click(step) }
  expect not tab.is_checked("Include today")
  start_new_day(tab)
  other = open_tab("/")
  expect other.is_checked("Include today") and not other.is_checked(tick(1))
  tab.click("Undo")
  expect not other.is_checked("Include today")
  tab.click("Redo")
  other.click(tick(1))
  tab.click("Undo")
  tab.reload()
  tab.click("Left at the curb")
  expect tab.texts(css(".plan-total"))
    == ["1 run a day would have picked up 5 of the 5 left behind on 1 day."]
}

test "the download has the ticked days, oldest first, and numbers just those" {
  tab = open_after_coach_party()
  expect downloaded_rows(tab, "Download the ticked days")
      .filter(row => row.contains("Quay"))
      .map(row => Text(row.first_bytes(25)))
    == ["1,2027-01-08,1,Quay,09:00", "2,2027-01-08,1,Quay,09:05", "3,2027-01-08,1,Quay,09:20"]
  tab.click(tick(1))
  rows: List<Text> = [
    "Day,Date,Lap,Stop,Departed,Tapped off,Tapped on,Correction,Corrected load,Head count,Left behind,Load by taps alone",
    "1,2027-01-08,1,Quay,09:00,0,0,0,4,,0,4",
    "1,2027-01-08,1,Castle,09:10,0,0,0,4,,0,4",
    "1,2027-01-08,1,Zoo,,0,0,0,4,,30,4",
    "2,2027-01-08,1,Quay,09:20,0,0,0,4,,7,4",
    "2,2027-01-08,1,Castle,,0,0,0,4,,0,4",
  ]
  expect downloaded_rows(tab, "Download the ticked days") == rows
  tab.click("Include today")
  expect downloaded_rows(tab, "Download the ticked days") == rows[..4]
  tab.click(tick(2))
  expect tab.is_disabled("Download the ticked days")
}

test "a tab that slept through a change still downloads the days as they are" {
  tab = open_after([day_leaving([1]), day_leaving([2])], reach: 1)
  tab.store(:unsent, "day", json.encode(day_leaving([3])), is_heard: false)
  expect downloaded_rows(tab, "Download the ticked days")[1..]
    == ["1,2027-01-08,1,Quay,,0,0,0,4,,1,4", "2,2027-01-08,1,Quay,,0,0,0,4,,3,4"]
}

test "a year of days with long names fits the window, and the plan comes before them" {
  set_time_limit(960s)
  names = List.filled_by(12, stop => "W".repeat(38) + stop.zero_pad(2))
  visits = List.filled_by(96, at => Visit { ons: 20, offs: 20, left_behind: 11 + at % 9 })
  counted = day_of(visits, Route { name: "W".repeat(40), stops: names, seats: 50 })
  tab = open_tab("/")
  tab.resize(360, 780)
  expect not tab.overflows_horizontally(css("html"))
  tab.store(:unsent, "day", json.encode(counted))

  // This is the slow part, since the page reads all the days again as each is stored.
  for rank in 0..365 {
    tab.store_file("kept/{rank}", json.encode(KeptDay { id: "{rank}", rank, day: counted }).bytes)
  }

  for width in [360, 1280] {
    tab.resize(width, 780)
    tab.reload()
    expect becomes_true(60s, () => tab.count(css(".plan-total")) == 1)
    tab.type(spare, "12")
    expect tab.count(css(".run-place")) == 12 and tab.has_text(css(".plan-total"), "on 366 days")
    expect tab.bounding_box(css("#plan")).y < tab.bounding_box(css("#kept")).y
    tab.click(css("#kept nav button", text: "37"))
    expect tab.count(css("#kept .when")) == 5
    for part in ["html", "#plan .compact-table", "#kept .compact-table"] {
      expect not tab.overflows_horizontally(css(part))
    }

    tab.click(css("#kept tbody tr:last-child .delete"))
    expect not tab.overflows_horizontally(css("dialog"))
    tab.click("Cancel")
    tab.click(css("#kept tbody tr:last-child .when"))
    expect not tab.overflows_horizontally(css("html"))
    expect 0.0 <= tab.bounding_box("Back to today").y <= 200.0
    expect 0.0 <= tab.bounding_box(css("[role=tab][aria-selected=true]")).x < F64(width)
  }
}

test "on a phone, no time in the plan or the list of kept days is parted from its AM or PM" {
  set_time_limit(120s)
  tab = open_after([110, 200].map(late => day_leaving([7, 0], minutes_late: late)), reach: 1)
  start_new_day(tab)
  times = css(":is(#plan, #kept) .time")
  expect tab.texts(times) == ["10:50 AM", "12:20 PM", "12:20 PM", "10:50 AM"]
  tab.resize(1280, 780)
  on_one_line = tab.bounding_boxes(times).map(box => box.height)
  for width in 360..=440 by 10 {
    tab.resize(width, 780)
    for at, box in tab.bounding_boxes(times) { expect box.height < 1.5 * on_one_line[at] }
    expect not tab.overflows_horizontally(css("html, :is(#plan, #kept) .compact-table"))
  }
}
