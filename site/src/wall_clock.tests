// Which date a day has, and the times at which the bus left its stops.
import clock { FakeClock }
import json
import test_tabs { BrowserTab, css, open_blank_tab, wait }
import ./helpers {
  Reading, click_times, counted_lap, counter_shown, day_of, downloaded_file, downloaded_rows,
  make_head_count, open_on, pick_lap, start_new_day, worked_day,
}

with test_tabs

fn date_shown(tab: BrowserTab) -> Text { tab.texts(css(".title .date")).join("") }

const evening = time.parse("2027-01-11T18:00:00Z") else panic("it's a moment")

test "a day that's started the evening before takes the date of its first departure"
    with Clock = FakeClock { ms: evening.ms() } {
  tab = open_on(day_of([]))
  start_new_day(tab)
  wait(15h)
  tab.reload()
  click_times(tab, "Rider on", 10)
  expect date_shown(tab) == "Jan 11, 2027"
  if each(true, false) { tab.click("Next stop") } else { make_head_count(tab, 14) }

  expect downloaded_file(tab, "Download").name == "bus-counts-2027-01-12.csv"
  expect date_shown(tab) == "Jan 12, 2027"
  tab.click("Undo")
  expect date_shown(tab) == "Jan 11, 2027"
  tab.click("Redo")
  expect date_shown(tab) == "Jan 12, 2027"
  wait(15h + 10m)
  tab.click("Next stop")
  expect date_shown(tab) == "Jan 12, 2027"
  start_new_day(tab)
  expect tab.texts(css("#kept .when")) == ["Jan 12, 2027, 9:00 AM"]
  tab.click("Open Jan 12, 2027, 9:00 AM")
  expect tab.is_visible("Kept day: Jan 12, 2027, 9:00 AM")
  expect downloaded_rows(tab, "Download the ticked days")[1..]
      .map(row => Text(row.split(',').list()[..5].join(" ")))
    == [
      "1 2027-01-12 1 Quay 09:00",
      "1 2027-01-12 1 Castle 00:10",
      "1 2027-01-12 1 Zoo ",
      "2 2027-01-13 1 Quay ",
    ]
}

test "a head count dates the day only if it moves the counter on, and removing it leaves the date"
    with Clock = FakeClock { ms: evening.ms() } {
  tab = open_on(day_of([]))
  start_new_day(tab)
  wait(15h)
  make_head_count(tab, 5)
  expect counter_shown(tab) is Reading { stop: "Quay", aboard: "5", .. }
  expect date_shown(tab) == "Jan 11, 2027"
  tab.click("Rider on")
  make_head_count(tab, 7)
  expect counter_shown(tab).stop == "Castle" and date_shown(tab) == "Jan 12, 2027"
  for button in ["Head count", "Remove", "Remove count"] { tab.click(button) }
  expect counter_shown(tab) is Reading { stop: "Castle", aboard: "6", .. }
  expect date_shown(tab) == "Jan 12, 2027"
}

test "the date is by the guide's own clock, and the sample never has one"
    with Clock = FakeClock { ms: evening.ms() } {
  set_time_limit(120s)
  tab = open_blank_tab()
  tab.set_time_zone("Asia/Tokyo")
  tab.visit("/")
  tab.click("Next stop")
  expect date_shown(tab) == ""

  // It's 3 AM there.
  tab.store(:unsent, "day", json.encode(day_of([])))
  tab.click("Next stop")
  expect date_shown(tab) == "Jan 12, 2027"
  start_new_day(tab)
  expect date_shown(tab) == "Jan 12, 2027"
}

test "a day that's under way keeps its date, and so does one that's kept before it pulls away" {
  tab = open_on(counted_lap())
  tab.click("Next stop")
  expect date_shown(tab) == "Jan 8, 2027"
  start_new_day(tab)
  wait(24h)
  tab.click("Rider on")
  start_new_day(tab)
  expect tab.texts(css("#kept .when")) == ["Mar 1, 2027, no departure", "Jan 8, 2027, 9:00 AM"]
}

test "the time of leaving is by the guide's own clock" {
  // A test begins at 9:00 in London, which is 14:30 in India.
  in_london = open_on(worked_day())
  in_london.click("Next stop")
  tab = open_blank_tab()
  tab.set_time_zone("Asia/Kolkata")
  tab.visit("/")
  tab.click("Next stop")
  pick_lap(tab, 3)
  expect tab.texts(css(".departed")) == ["10:00 AM", "9:00 AM", "2:30 PM"]
}
