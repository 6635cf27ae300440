import test_tabs { css, open_tab }
import ./helpers {
  Reading, count_stop, counter_shown, day_of, downloaded_file, kept_totals, lap_figures, long_day,
  make_head_count, open_on, start_own_day,
}

with test_tabs

test "the first screen is the sample day, with its advice" {
  tab = open_tab("/")
  expect tab.texts(css("h1, .blind h2, .load")) == ["Harbor Loop", "Ferry Pier", "37"]
  expect tab.texts(css(".headline"))
    == ["An extra bus would help most from Old Market, picking up 81 of the 91 left behind."]
}

test "README.md's example goes as it says" {
  tab = open_tab("/")
  start_own_day(tab, ["Quay", "Castle", "Zoo"], aboard: 4)
  count_stop(tab, ons: 10)
  tab.click("Next stop")
  count_stop(tab, ons: 4, offs: 1, left: 3)
  tab.click("Next stop")
  count_stop(tab, offs: 5)
  expect counter_shown(tab).aboard == "12"
  make_head_count(tab, 16)
  expect counter_shown(tab).whereabouts == "Lap 2 · Stop 1 of 3"
  expect counter_shown(tab) is Reading { stop: "Quay", aboard: "16", .. }
  expect lap_figures(tab, 1) == ["+2 +1 +1", "16 20 16"]
  expect tab.texts(css(".headline"))
    == ["An extra bus would help most from Castle, picking up 3 of the 3 left behind."]
}

test "the sample can be counted on and downloaded, and Undo brings it back as it was" {
  tab = open_tab("/")
  count_stop(tab, ons: 3)
  expect counter_shown(tab) is Reading { stop: "Ferry Pier", aboard: "40", .. }
  expect downloaded_file(tab, "Download").name == "bus-counts-sample.csv"
  start_own_day(tab, ["Quay", "Zoo"])
  expect tab.texts(css("h1, .title .date")) == ["My route", "Mar 1, 2027"]
  tab.click("Undo")
  expect tab.texts(css("h1, .title .date")) == ["Harbor Loop"] and kept_totals(tab) == []
  expect counter_shown(tab) is Reading { stop: "Ferry Pier", ons: "3", aboard: "40", .. }
}

test "a day that an earlier version saved opens with the same figures" {
  tab = open_tab("/")
  tab.store(
    :unsent,
    "day",
    `{"route":{"name":"Town","stops":["Quay","Castle","Zoo"],"seats":20},"date":"2027-01-08","opening":4,"past":[{"ons":10,"offs":0,"left_behind":0,"departed":"09:00:00"},{"ons":4,"offs":1,"left_behind":0,"departed":"09:10:00"},{"ons":0,"offs":5,"left_behind":0,"head_count":16,"departed":"09:20:00"}],"current":{"ons":0,"offs":0,"left_behind":0}}`,
  )
  tab.reload()
  expect lap_figures(tab, 1) == ["+2 +1 +1", "16 20 16"] and lap_figures(tab, 2) == ["0", "16"]
}

test "a saved day that can't be read is owned up to, and isn't destroyed" {
  tab = open_tab("/")
  tab.store(:unsent, "day", "not a day")
  tab.reload()
  expect tab.has_text(css(".alert"), "can't be read")
  tab.click("Rider on")
  expect tab.stored(:unsent, "day.unread") == "not a day"
}

test "with no signal, the page opens again and counting goes on" {
  tab = open_on(day_of([]))
  tab.click("Rider on")
  tab.set_network(:offline)
  tab.reload()
  tab.click("Rider on")
  expect counter_shown(tab).aboard == "6"
}

test "the longest route fits a phone, with the counter and the latest lap in view" {
  set_time_limit(120s)
  tab = open_on(long_day(stops: 60, laps: 9))
  tab.resize(360, 780)
  tab.reload()
  expect not tab.overflows_horizontally(css("html"))
  next = tab.bounding_box("Next stop")
  expect next.y + next.height <= 780.0
  latest = tab.bounding_box(css("[role=tab][aria-selected=true]"))
  expect latest.x + latest.width <= 360.0
  expect tab.count(css(".curb-table .name")) == 60
}

test "nothing that's pressed at random breaks the page" {
  set_time_limit(120s)
  open_tab("/").run_random_steps(60)
  open_on(day_of([])).run_random_steps(60)
}
