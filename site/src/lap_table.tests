import test_tabs { BrowserTab, css }
import ./helpers { click_times, day_of, open_on, pick_lap, save_count, worked_day }

with test_tabs

// Each row's cells after the stop's name: off, on, fix, load, left and count.
fn rows(tab: BrowserTab, lap: Int) -> List<Text> {
  pick_lap(tab, lap)
  tab.texts(css(".lap-table td:not(:has(.stop-name))"))
    .chunks(6)
    .map(cells => Text(cells.join(" ").trim()))
}

test "every lap lists its taps beside their corrections" {
  tab = open_on(worked_day())
  expect tab.texts(css(".lap-table thead th"))
    == ["Stop", "Off", "On", "Fix", "Load", "Left", "Count"]
  expect rows(tab, 1) == ["0 10 +2 16 0", "1 4 +1 20 3", "5 0 +1 16 0 16"]
  expect rows(tab, 2) == ["2 6 −1 19 2", "1 1 0 19 7", "10 2 −1 10 0"]
  expect rows(tab, 3) == ["1 3 −1 11 0 11", "0 0 0 11 0"]
  expect tab.texts(css(".stop-name > *")) == ["1", "Quay", "10:00 AM", "2", "Castle", "now"]
}

test "with no head count, there's a fix only if the bus would leave with fewer than nobody" {
  // The day opens with 4 aboard.
  tab = open_on(day_of([]))
  click_times(tab, "Rider off", 6)
  expect rows(tab, 1) == ["6 0 +2 0 0"]
  click_times(tab, "Rider on", 3)
  expect rows(tab, 1) == ["6 3 0 1 0"]
  tab.click("Rider off")
  expect rows(tab, 1) == ["7 3 0 0 0"]
  tab.click("Rider off")
  expect rows(tab, 1) == ["8 3 +1 0 0"]
}

test "mending a count changes no tap, and nothing up to the count before" {
  tab = open_on(worked_day())
  tab.click("Change the head count of 11 after Quay")
  save_count(tab, 27)
  expect rows(tab, 1) == ["0 10 +2 16 0", "1 4 +1 20 3", "5 0 +1 16 0 16"]
  expect rows(tab, 2) == ["2 6 +4 24 2", "1 1 +1 25 7", "10 2 +6 23 0"]
  expect rows(tab, 3) == ["1 3 +2 27 0 27", "0 0 0 27 0"]
}

test "a count that's added late splits its stretch in two" {
  tab = open_on(worked_day())
  pick_lap(tab, 2)
  tab.click("Add a head count after Castle")
  save_count(tab, 25)
  expect rows(tab, 2) == ["2 6 +4 24 2", "1 1 +1 25 7 25", "10 2 −6 11 0"]
  expect rows(tab, 3) == ["1 3 −2 11 0 11", "0 0 0 11 0"]
}
