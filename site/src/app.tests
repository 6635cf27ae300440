import test_tabs { css, open_tab }
import ./helpers { counter_shown, day_of, lap_figures, long_day, open_on }

with test_tabs

test "the first screen is the sample day, with its advice" {
  tab = open_tab("/")
  expect tab.texts(css("h1, .blind h2, .load")) == ["Harbor Loop", "Ferry Pier", "37"]
  expect tab.texts(css(".headline"))
    == ["An extra bus would help most from Old Market, picking up 81 of the 91 left behind."]
}

test "a day that an earlier version saved opens with the same figures" {
  tab = open_tab("/")
  tab.store(
    :unsent,
    "day",
    `{"route":{"name":"Town","stops":["Quay","Castle","Zoo"],"seats":20},"date":"2027-01-08","opening":4,"past":[{"ons":10,"offs":0,"left_behind":0,"departed":"09:00:00"},{"ons":4,"offs":1,"left_behind":0,"departed":"09:10:00"},{"ons":0,"offs":5,"left_behind":0,"head_count":16,"departed":"09:20:00"}],"current":{"ons":0,"offs":0,"left_behind":0}}`,
  )
  tab.reload()
  expect lap_figures(tab, 1) == ["+2 +1 +1", "16 20 16"] and lap_figures(tab, 2) == ["0", "16"]
}

test "a saved day that can't be read is owned up to, and isn't destroyed" {
  tab = open_tab("/")
  tab.store(:unsent, "day", "not a day")
  tab.reload()
  expect tab.has_text(css(".alert"), "can't be read")
  tab.click("Rider on")
  expect tab.stored(:unsent, "day.unread") == "not a day"
}

test "with no signal, the page opens again and counting goes on" {
  tab = open_on(day_of([]))
  tab.click("Rider on")
  tab.set_network(:offline)
  tab.reload()
  tab.click("Rider on")
  expect counter_shown(tab).aboard == "6"
}

test "the longest route fits a phone, with the counter and the latest lap in view" {
  set_time_limit(120s)
  tab = open_on(long_day(stops: 60, laps: 9))
  tab.resize(360, 780)
  tab.reload()
  expect not tab.overflows_horizontally(css("html"))
  next = tab.bounding_box("Next stop")
  expect next.y + next.height <= 780.0
  latest = tab.bounding_box(css("[role=tab][aria-selected=true]"))
  expect latest.x + latest.width <= 360.0
  expect tab.count(css(".curb-table .name")) == 60
}

test "nothing that's pressed at random breaks the page" {
  set_time_limit(120s)
  open_tab("/").run_random_steps(60)
  open_on(day_of([])).run_random_steps(60)
}
