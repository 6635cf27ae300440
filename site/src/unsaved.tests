import test_tabs { BrowserTab, css, open_tab }
import ./helpers { click_times, day_of, kept_totals, open_on, start_new_day }

with test_tabs

fn warns_of_unsaved_day(tab: BrowserTab) -> Bool { tab.count(css(".unsaved")) > 0 }

fn count_stops(tab: BrowserTab, ons: [Int]) {
  for riders in ons {
    click_times(tab, "Rider on", riders)
    tab.click("Next stop")
  }
}

// The lap and the stop, the riders aboard, and then the three tallies.
fn counter(tab: BrowserTab) -> List<Text> {
  tab.texts(css(".whereabouts, .blind h2, .load, .pad b"))
}

// How many were tapped on at each stop, in the file that this button gives.
fn downloaded_ons(tab: BrowserTab, button: Str) -> List<Int> {
  tab.click(button)
  file = tab.downloads().last() else panic("it has just been downloaded")
  file.text().lines()[1..].map(row => row.split(',').list()[4].to_int() else panic("it's a count"))
}

test "a warning stays while the day isn't saved, and the next change with room saves it all" {
  set_time_limit(120s)
  tab = open_on(day_of([]))
  tab.resize(360, 780)
  count_stops(tab, [10])
  buttons = tab.bounding_boxes(css(".counter button"))
  tab.set_storage_full(true)
  count_stops(tab, [5])
  expect warns_of_unsaved_day(tab) and not tab.is_visible("Dismiss")
  warning = tab.bounding_box(css(".unsaved"))
  expect warning.y + warning.height <= 780.0 and not tab.overflows_horizontally(css("html"))

  // No button is covered, or moved from under a thumb.
  expect tab.bounding_boxes(css(".counter button")) == buttons
  expect not buttons.any(button => button.overlaps(warning))
  count_stops(tab, List.filled(6, 2))
  expect downloaded_ons(tab, "Download today's counts") == [10, 5, 2, 2, 2, 2, 2, 2, 0]
  tab.set_storage_full(false)
  expect warns_of_unsaved_day(tab)
  tab.click("Rider on")
  expect not warns_of_unsaved_day(tab)
  tab.reload()
  expect counter(tab) == ["Lap 3 · Stop 3 of 3", "Zoo", "32", "0", "1", "0"]
}

test "if another tab saves while this one can't, it says so, and every tap is saved again" {
  tab = open_on(day_of([]))
  count_stops(tab, [10])
  tab.set_storage_full(true)
  count_stops(tab, [5, 6])
  tab.set_storage_full(false)
  other = open_tab("/")
  other.click("Rider on")
  other.close()
  count_stops(tab, List.filled(6, 2))
  shown = counter(tab)
  expect counter(open_tab("/")) == shown
  expect shown == ["Lap 3 · Stop 2 of 3", "Castle", "27", "0", "0", "0"]
  expect tab.has_text(css(".set-aside"), "Another tab changed the day")
  expect downloaded_ons(tab, "Download this tab's counts") == [10, 5, 6, 0]
  tab.click("Drop them")
  expect tab.count(css(".set-aside")) == 0 and not warns_of_unsaved_day(tab)
  if each(false, true) { tab.reload() }
  expect counter(tab) == shown
  start_new_day(tab)
  expect kept_totals(tab) == ["23 0"] and tab.count(css("dialog")) == 0
}
