import json
import test_tabs { BrowserTab, css, open_tab }
import ./helpers {
  Reading, click_times, counted_lap, counter_shown, day_of, kept_totals, lap_figures, long_day,
  make_head_count, open_on, pick_lap, start_new_day, start_own_day, worked_day,
}

with test_tabs

fn expect_counted_lap(tab: BrowserTab) {
  expect lap_figures(tab, 1) == ["+2 +1 +1", "16 20 16"]
  expect counter_shown(tab) is Reading { whereabouts: "Lap 2 · Stop 1 of 3", aboard: "16", .. }
}

test "New day keeps a day that was counted, but not the sample or one with no taps" {
  tab = open_tab("/")
  tab.click("Rider on")
  start_own_day(tab, ["Quay", "Zoo"])
  expect tab.has_text(css("#kept"), "No days are kept yet")
  (button, totals) = each(("Rider on", "1 0"), ("Left at the curb", "0 1"), ("Next stop", "0 0"))
  tab.click(button)
  start_new_day(tab)
  expect kept_totals(tab) == [totals]
  start_new_day(tab)
  tab.reload()
  expect kept_totals(tab) == [totals]
}

test "the list is newest first, and days that are just alike are each kept" {
  tab = open_tab("/")
  var unmoved = day_of([])
  unmoved.tap(:ons, 1)
  for ended in [counted_lap(), counted_lap(), worked_day(), unmoved] {
    tab.store(:unsent, "day", json.encode(ended))
    start_new_day(tab)
  }

  tab.reload()
  expect kept_totals(tab) == ["1 0", "26 12", "14 0", "14 0"]
  expect tab.texts(css("#kept :is(.when, .route-name)"))[..4]
    == ["Jan 8, 2027, no departure", "Town", "Jan 8, 2027, 9:00 AM", "Town"]
}

test "Undo takes a day off the list, and it's kept again as it then is" {
  tab = open_on(counted_lap())
  other = open_tab("/")
  start_new_day(tab)
  tab.click("Undo")
  expect_counted_lap(tab)
  expect kept_totals(tab) == [] and kept_totals(other) == []
  tab.click("Redo")
  expect kept_totals(tab) == ["14 0"] and kept_totals(other) == ["14 0"]
  tab.click("Undo")
  click_times(tab, "Rider on", 2)
  start_new_day(tab)
  expect kept_totals(tab) == ["16 0"] and kept_totals(other) == ["16 0"]
}

test "Undo and Redo go through several days, and through taps from before the first was kept" {
  tab = open_on(counted_lap())
  for _ in 0..2 {
    tab.click("Rider on")
    start_new_day(tab)
  }

  lists: List<List<Text>> = [[], [], ["15 0"], ["15 0"], ["1 0", "15 0"]]
  for step in reverse 0..4 {
    tab.click("Undo")
    expect kept_totals(tab) == lists[step]
  }

  expect kept_totals(open_tab("/")) == []
  for step in 1..=4 {
    tab.click("Redo")
    expect kept_totals(tab) == lists[step]
  }
}

test "a day that's brought back and emptied isn't kept by the next New day" {
  tab = open_on(day_of([]))
  tab.click("Rider on")
  start_new_day(tab)
  tab.click("Undo")
  tab.reload()
  tab.click("Take back one: Rider on")
  start_new_day(tab)
  expect kept_totals(tab) == [] and kept_totals(open_tab("/")) == []
}

test "with the storage full, New day says so and changes nothing" {
  tab = open_on(counted_lap())
  if each(false, true) {
    start_new_day(tab)
    tab.click("Undo")
  }

  tab.set_storage_full(true)
  start_new_day(tab)
  expect tab.has_text(css("dialog .alert"), "This day can't be kept")
  tab.click("Cancel")
  for _ in 0..2 {
    expect_counted_lap(tab)
    expect kept_totals(tab) == [] and tab.is_disabled("Undo")
    tab.reload()
  }
}

test "a New day that's refused leaves the picked lap and Next stop's question, and is forgotten" {
  tab = open_on(counted_lap())
  tab.click("Rider on")
  make_head_count(tab, 17)
  pick_lap(tab, 1)
  tab.set_storage_full(true)
  start_new_day(tab)
  expect tab.count(css("dialog")) == 1 and not tab.has_text(css("dialog"), "will be kept")
  tab.click("Cancel")
  tab.set_storage_full(false)
  expect tab.count(css("dialog")) == 0 and tab.texts(css(".ring .title")) == ["Lap 1"]
  tab.click("New day")
  expect tab.count(css("dialog .alert")) == 0 and tab.has_text(css("dialog"), "will be kept")
  for button in ["Cancel", "Next stop"] { tab.click(button) }
  expect tab.is_visible("Stay at this stop")
}

test "once there's room again, the same form keeps the day, with the taps that weren't saved" {
  tab = open_on(counted_lap())
  tab.set_storage_full(true)
  tab.click("Rider on")
  start_new_day(tab)
  tab.set_storage_full(false)
  tab.click("Start counting")
  tab.reload()
  expect kept_totals(tab) == ["15 0"] and counter_shown(tab).aboard == "0"
}

test "with the storage full, Redo says so and can be tried again, and Undo loses nothing" {
  tab = open_on(counted_lap())
  start_new_day(tab)
  tab.click("Undo")
  tab.set_storage_full(true)
  tab.click("Redo")
  expect tab.has_text(css("dialog .alert"), "This day can't be kept")
  tab.click("Stay on this day")
  expect_counted_lap(tab)
  tab.set_storage_full(false)
  tab.click("Redo")
  expect kept_totals(tab) == ["14 0"]
  tab.set_storage_full(true)
  tab.click("Undo")
  tab.reload()
  expect kept_totals(tab) == ["14 0"] and counter_shown(tab).aboard == "0"
}

test "a kept day that can't be read is owned up to, and isn't destroyed" {
  tab = open_on(counted_lap())
  tab.store_file("kept/damaged", "not a day".bytes)
  start_new_day(tab)
  expect tab.has_text(css("#kept .alert"), "can't be read") and kept_totals(tab) == ["14 0"]
  expect tab.stored_file("kept/damaged") is not none
}

test "kept days outlast a today that can't be read" {
  tab = open_on(counted_lap())
  start_new_day(tab)
  tab.store(:unsent, "day", "not a day")
  tab.reload()
  expect kept_totals(tab) == ["14 0"]
}

test "Delete asks first, and then neither Undo nor a reload brings the day back" {
  tab = open_on(counted_lap())
  start_new_day(tab)
  other = open_tab("/")
  deleter = [tab, other][each(0, 1)]
  deleter.click("Delete Jan 8, 2027, 9:00 AM")
  deleter.click("Cancel")
  expect kept_totals(tab) == ["14 0"] and tab.is_enabled("Undo")
  deleter.click("Delete Jan 8, 2027, 9:00 AM")
  deleter.click("Delete day")
  tab.press("ctrl+z")
  for _ in 0..2 {
    expect kept_totals(tab) == [] and kept_totals(other) == []
    expect counter_shown(tab).aboard == "0"
    tab.reload()
  }
}

test "Delete removes just its own day, even with the storage full" {
  tab = open_on(counted_lap())
  for riders in 1..=3 {
    start_new_day(tab)
    click_times(tab, "Rider on", riders)
  }

  tab.set_storage_full(each(false, true))
  tab.click(css("#kept tbody tr:nth-child(2) .delete"))
  tab.click("Delete day")
  tab.reload()
  expect kept_totals(tab) == ["2 0", "14 0"] and counter_shown(tab).aboard == "3"
}

test "a tab that slept through a deletion can't undo its way back to that day" {
  tab = open_on(counted_lap())
  start_new_day(tab)
  tab.store(:local, "deletions", "1", is_heard: false)
  tab.click("Undo")
  expect counter_shown(tab).aboard == "0" and tab.is_disabled("Undo")
}

test "on a phone, a long route's form shows that the day can't be kept without being scrolled" {
  set_time_limit(120s)
  tab = open_on(long_day(stops: 20, laps: 1))
  tab.resize(360, 780)
  tab.set_storage_full(true)
  tab.click("New day")
  tab.press_in("Aboard at the start", "enter")
  alert = tab.bounding_box(css("dialog .alert"))
  expect 0.0 <= alert.y and alert.y + alert.height <= min(tab.bounding_box("Cancel").y, 780.0)
}

test "a yes to Delete doesn't cover a day that another tab has added to since" {
  tab = open_on(counted_lap())
  start_new_day(tab)
  other = open_tab("/")
  other.click("Delete Jan 8, 2027, 9:00 AM")
  for step in ["Undo", "Rider on"] { tab.click(step) }
  start_new_day(tab)
  other.click("Delete day")
  expect kept_totals(other) == ["15 0"]
    and other.has_text(css("#kept .alert"), "Nothing was deleted")
}
