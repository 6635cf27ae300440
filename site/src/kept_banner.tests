import json
import test_tabs { BrowserTab, css, open_tab }
import ./helpers {
  Reading, attributes, counted_lap, counter_shown, day_leaving, kept_totals, lap_figures, long_day,
  open_on, save_count, start_new_day, town, worked_day,
}
import ./route { Route }

with test_tabs

const opener = "Open Jan 8, 2027, 9:00 AM"

test "a kept day opens with its figures and its spreadsheet, and can't be changed" {
  tab = open_on(counted_lap())
  tab.click("Download")
  expect lap_figures(tab, 1)[0] == "+2 +1 +1" and tab.count(css(".lap-table button")) == 4
  for _ in 0..2 { start_new_day(tab) }
  tab.reload()
  expect kept_totals(tab) == ["14 0"]
  tab.click(opener)
  expect tab.texts(css(".kept-banner b, .ring .title"))
    == ["Kept day: Jan 8, 2027, 9:00 AM", "Lap 1"]
  expect lap_figures(tab, 1) == ["+2 +1 +1", "16 20 16"]
  expect tab.texts(css(".kept-count")) == ["4", "16"] and tab.count(css(".lap-table button")) == 0
  tab.click("Download this day")
  tab.click("Download today")
  expect tab.downloads()[1] == tab.downloads()[0] and tab.downloads()[2].text().lines().size == 2
  tab.click("Back to today")
  expect tab.count(css(".kept-banner")) == 0 and lap_figures(tab, 1) == ["0", "0"]
  expect counter_shown(tab)
    is Reading { whereabouts: "Lap 1 · Stop 1 of 3", stop: "Quay", aboard: "0", .. }
}

fn all_shown(tab: BrowserTab) -> List<Text> {
  lap_figures(tab, 2)
    + tab.texts(css(".headline, .totals, .chart, .legend, .ring, .lap-table td"))
    + tab.texts(css(".map, .choice, .curb-table :is(th, td)"))
    + attributes(tab, ".ring > .seats-wedge", "d")
    + [tab.attribute(css(".map .run"), "d") else "none"]
    + [tab.attribute(css("[aria-selected=true] svg"), "viewBox") else "none"]
}

test "a kept day's charts, tables and advice are its own, whatever today's route is" {
  tab = open_on(worked_day())
  tab.store(:local, "extra-bus", `{"reach":5}`)
  before = all_shown(tab)
  start_new_day(tab)
  tab.store(:unsent, "day", json.encode(long_day(stops: each(2, 7), laps: 3)))
  expect all_shown(tab) != before
  tab.click(opener)
  expect all_shown(tab) == before
}

test "a kept day's extra bus has that day's seats, until Its seats is set" {
  tab = open_on(day_leaving([15, 0], Route { ..town, seats: 10 }))
  tab.click("New day")
  tab.type("Seats on the bus", "20")
  tab.click("Start counting")
  tab.click(opener)
  pickups = css(".choice.main b, .plan-total b")
  expect tab.texts(pickups) == ["10 of the 15", "15 of the 15"] and tab.value("Its seats") == "20"
  expect tab.has_text(css("#extra-bus"), "an extra bus that has 10 seats")
  expect tab.has_text(css(".plan-total"), "15 of the 15 left behind on 2 days")
  tab.type("Its seats", "12")
  tab.press("enter")
  expect tab.texts(pickups) == ["12 of the 15", "12 of the 15"]
}

test "whatever is counted while a kept day is open goes to today" {
  tab = open_on(counted_lap())
  start_new_day(tab)
  tab.click(opener)
  tab.click("Rider on")
  for key in ["i", "h"] { tab.press(key) }
  save_count(tab, 3)
  expect lap_figures(tab, 1) == ["+2 +1 +1", "16 20 16"] and kept_totals(tab) == ["14 0"]
  tab.click("Back to today")
  expect lap_figures(tab, 1) == ["+1 0", "3 3"]
}

test "a kept day closes once it's off the list, and stays closed" {
  tab = open_on(counted_lap())
  start_new_day(tab)
  viewer = [tab, open_tab("/")][each(0, 1)]
  viewer.click(opener)
  for step in each(["Undo", "Redo"], ["Delete Jan 8, 2027, 9:00 AM", "Delete day"]) {
    tab.click(step)
  }

  expect viewer.count(css(".kept-banner")) == 0 and lap_figures(viewer, 1) == ["0", "0"]
}
