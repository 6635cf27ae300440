// Saves that fail: of today, the settings, the ticks and the count of deletions.
import json
import random
import test_tabs { BrowserTab, css, open_tab, wait }
import ./helpers {
  Reading, click_times, counted_lap, counter_shown, day_of, downloaded_column, downloaded_rows,
  kept_totals, make_head_count, open_on, start_new_day,
}

with test_tabs

fn warns_of_unsaved_day(tab: BrowserTab) -> Bool { tab.count(css(".unsaved")) > 0 }

fn count_stops(tab: BrowserTab, ons: [Int]) {
  for riders in ons {
    click_times(tab, "Rider on", riders)
    tab.click("Next stop")
  }
}

test "counting goes on when the browser can't save, and the guide is told" {
  tab = open_on(day_of([]))
  tab.set_storage_full(true)
  tab.click("Rider on")
  tab.click("Rider on")
  expect counter_shown(tab).aboard == "6" and tab.screen().contains("saved")
  tab.set_storage_full(false)
  tab.click("Rider on")
  tab.reload()
  expect counter_shown(tab).aboard == "7"
}

test "a form still works when the browser can't save" {
  tab = open_on(day_of([]))
  tab.set_storage_full(true)
  tab.click("Rider on")
  make_head_count(tab, 9)
  expect downloaded_rows(tab, "Download").size == 3
  expect counter_shown(tab) is Reading { stop: "Castle", aboard: "9", .. }
}

test "a warning stays while the day isn't saved, and the next change with room saves it all" {
  set_time_limit(120s)
  tab = open_on(day_of([]))
  tab.resize(360, 780)
  count_stops(tab, [10])
  buttons = tab.bounding_boxes(css(".counter button"))
  tab.set_storage_full(true)
  count_stops(tab, [5])
  expect warns_of_unsaved_day(tab) and not tab.is_visible("Dismiss")
  warning = tab.bounding_box(css(".unsaved"))
  expect warning.y + warning.height <= 780.0 and not tab.overflows_horizontally(css("html"))

  // No button is covered, or moved from under a thumb.
  expect tab.bounding_boxes(css(".counter button")) == buttons
  expect not buttons.any(button => button.overlaps(warning))
  count_stops(tab, List.filled(6, 2))
  expect downloaded_column(tab, "Download today's counts", "Tapped on")
    == ["10", "5", "2", "2", "2", "2", "2", "2", "0"]
  tab.set_storage_full(false)
  expect warns_of_unsaved_day(tab)
  tab.click("Rider on")
  expect not warns_of_unsaved_day(tab)
  tab.reload()
  expect counter_shown(tab) is Reading {
    whereabouts: "Lap 3 · Stop 3 of 3",
    stop: "Zoo",
    aboard: "32",
    offs: "0",
    ons: "1",
    left: "0",
    ..,
  }
}

test "if another tab saves while this one can't, it says so, and every tap is saved again" {
  tab = open_on(day_of([]))
  count_stops(tab, [10])
  tab.set_storage_full(true)
  count_stops(tab, [5, 6])
  tab.set_storage_full(false)
  other = open_tab("/")
  other.click("Rider on")
  other.close()
  count_stops(tab, List.filled(6, 2))
  shown = counter_shown(tab)
  expect counter_shown(open_tab("/")) == shown
  expect shown is Reading { whereabouts: "Lap 3 · Stop 2 of 3", stop: "Castle", aboard: "27", .. }
  expect shown is Reading { offs: "0", ons: "0", left: "0", .. }
  expect tab.has_text(css(".set-aside"), "Another tab changed the day")
  expect downloaded_column(tab, "Download this tab's counts", "Tapped on") == ["10", "5", "6", "0"]
  tab.click("Drop them")
  expect tab.count(css(".set-aside")) == 0 and not warns_of_unsaved_day(tab)
  if each(false, true) { tab.reload() }
  expect counter_shown(tab) == shown
  start_new_day(tab)
  expect kept_totals(tab) == ["23 0"] and tab.count(css("dialog")) == 0
}

test "another tab's New day keeps what was saved, and the rest is offered until a reload" {
  tab = open_on(counted_lap())
  tab.set_storage_full(true)
  count_stops(tab, [3])
  tab.set_storage_full(false)
  start_new_day(open_tab("/"))
  expect counter_shown(tab).whereabouts == "Lap 1 · Stop 1 of 3"
  expect counter_shown(tab) is Reading { stop: "Quay", aboard: "0", .. }
  expect kept_totals(tab) == ["14 0"]
  expect tab.has_text(css(".set-aside"), "Another tab changed the day")
  expect downloaded_column(tab, "Download this tab's counts", "Tapped on")
    == ["10", "4", "0", "3", "0"]
  tab.reload()
  expect tab.count(css(".set-aside")) == 0 and kept_totals(tab) == ["14 0"]
}

test "a day that Undo brings back with the storage full is saved by the next tap, and kept once" {
  tab = open_on(counted_lap())
  start_new_day(tab)
  tab.set_storage_full(true)
  tab.click("Undo")
  expect counter_shown(tab).whereabouts == "Lap 2 · Stop 1 of 3"
  expect counter_shown(tab) is Reading { stop: "Quay", aboard: "16", .. }
  expect kept_totals(tab) == [] and tab.has_text(css(".unsaved"), "Today isn't saved")
  tab.set_storage_full(false)
  tab.click("Rider on")
  expect not warns_of_unsaved_day(tab)
  tab.reload()
  expect counter_shown(tab).aboard == "17" and kept_totals(tab) == []
  start_new_day(tab)
  expect kept_totals(tab) == ["15 0"]
}

// The tab has 1 on that isn't saved.
fn open_unsaved() -> BrowserTab {
  tab = open_on(day_of([]))
  tab.set_storage_full(true)
  tab.click("Rider on")
  tab
}

test "a tab that slept through another's save finds out by its next press, and erases nothing" {
  tab = open_unsaved()
  tab.set_storage_full(each(false, true))
  tab.store(:unsent, "day", json.encode(counted_lap()), is_heard: false)
  expect downloaded_column(tab, "Download today's counts", "Tapped on") == ["1"]
  (button, ons) = each(("Rider on", 1), ("Undo", 0), ("Download", 0))
  tab.click(button)
  expect downloaded_column(tab, "Download this tab's counts", "Tapped on") == ["1"]
  expect tab.texts(css(".sign")).size == 1 and counter_shown(tab).aboard == "{16 + ons}"
  tab.set_storage_full(false)
  tab.click("Rider on")
  expect not warns_of_unsaved_day(tab)
  expect downloaded_column(open_tab("/"), "Download", "Tapped on") == ["10", "4", "0", "{ons + 1}"]
}

test "counts that are set aside twice are each offered, in turn" {
  tab = open_unsaved()
  tab.store(:unsent, "day", json.encode(counted_lap()))
  tab.click("Rider on")
  tab.store(:unsent, "day", json.encode(day_of([])))
  offered: List<List<Text>> = [["1"], ["10", "4", "0", "1"]]
  for ons in offered {
    expect tab.is_visible("Changed in another tab")
    expect downloaded_column(tab, "Download this tab's counts", "Tapped on") == ons
    wait(1s)
    tab.click("Drop them")
  }

  expect tab.count(css(".set-aside, .unsaved, .sign")) == 0
}

test "there's no warning, and nothing to set aside, once what failed has been taken back" {
  tab = open_unsaved()
  expect tab.is_visible("Not saved")
  tab.click("Undo")
  expect tab.count(css(".unsaved, .sign")) == 0
  tab.store(:unsent, "day", json.encode(counted_lap()))
  expect counter_shown(tab).aboard == "16" and tab.count(css(".set-aside, .unsaved, .sign")) == 0
}

test "clearing the storage to make room loses nothing that this tab has counted" {
  tab = open_unsaved()
  tab.set_storage_full(false)
  tab.store(:unsent, "day", none, is_heard: each(false, true))
  tab.click("Rider on")
  expect tab.count(css(".set-aside, .unsaved, .sign")) == 0
  tab.reload()
  expect tab.texts(css("h1, .load")) == ["Town", "6"]
}

type Step = tap | take_back | next_stop | head_count | seats | new_day | undo | redo | tick | reload

fn take_step(tab: BrowserTab, step: Step, number: Int) {
  match step {
    :tap => tab.press("i")
    :take_back => if tab.is_enabled("Take back one: Rider on") {
      tab.click("Take back one: Rider on")
    }
    :next_stop => {
      tab.press("n")
      if tab.is_visible("Stay at this stop") { tab.click("Stay at this stop") }
    }
    :head_count => { make_head_count(tab, number) }
    :seats => {
      tab.click("Route")
      tab.type("Seats on the bus", "{number + 1}")
      tab.click("Save route")
    }
    :new_day => start_new_day(tab)
    :undo => tab.press("ctrl+z")
    :redo => tab.press("ctrl+shift+z")
    :tick => tab.click("Include today")
    :reload => tab.reload()
  }

  // These are for a day that couldn't be kept.
  for way_out in ["Cancel", "Stay on this day"] {
    if tab.is_visible(way_out) { tab.click(way_out) }
  }
}

fn counts_shown(tab: BrowserTab) -> List<Text> {
  tab.texts(css(".whereabouts, .load, .room, .pad b, .totals dd, .lap-table tbody"))
}

test "whatever two tabs do, full or not, counts that a reload would lose are owned up to" {
  set_time_limit(480s)
  var rng = random.new(each(1, 2, 3, 4))
  tabs = [open_on(counted_lap()), open_tab("/")]

  // This tab never changes anything, so it shows what's saved without a slow reload at each step.
  onlooker = open_tab("/")
  steps = Step.all[..] + [:tap, :tap, :tap, :undo, :undo]
  var saved = counts_shown(onlooker), shown = [saved, saved], actor = 0, is_full = false
  for turn in 0..60 {
    if rng.below(3) == 0 { actor = 1 - actor }
    if rng.below(3) == 0 { is_full = not is_full }
    (tab, other, step) = (tabs[actor], tabs[1 - actor], steps[rng.below(steps.size)])
    at_risk = if shown[1 - actor] == saved {
      none
    } else {
      some(downloaded_column(other, "Download today's counts", "Tapped on"))
    }

    tab.set_storage_full(is_full)
    take_step(tab, step, turn)
    tab.set_storage_full(false)
    before = replace(edit shown, [counts_shown(tabs[0]), counts_shown(tabs[1])])
    saved = counts_shown(onlooker)
    for at, counts in shown { expect counts == saved or warns_of_unsaved_day(tabs[at]) }

    // With room, any change saves it all.
    if not is_full and shown[actor] != before[actor] { expect not warns_of_unsaved_day(tab) }

    // Another tab only takes unsaved counts off the screen if they can still be downloaded.
    if at_risk is some(ons) and shown[1 - actor] != before[1 - actor] {
      expect downloaded_column(other, "Download this tab's counts", "Tapped on") == ons
    }

    if other.is_visible("Drop them") { other.click("Drop them") }
  }

  expect counts_shown(open_tab("/")) == saved
}

const sliders: List<Text> = ["Stops that the extra bus serves", "Runs a day that we can spare"]

test "a setting or a tick is saved again too, after another tab has saved over a failed one" {
  tab = open_on(counted_lap())
  other = open_tab("/")
  for (actor, number, is_full) in [(tab, 2, true), (other, 2, false), (tab, 1, false)] {
    actor.set_storage_full(is_full)
    for slider in sliders { actor.type(slider, "{number}") }
    actor.click("Include today")
    actor.set_storage_full(false)
  }

  tab.reload()
  expect sliders.map(slider => tab.value(slider)) == ["1", "1"] and tab.is_checked("Include today")
}

test "so is a tick in a tab that slept through the other's save" {
  tab = open_on(counted_lap())
  tab.click("Include today")
  tab.set_storage_full(true)
  tab.click("Include today")
  tab.set_storage_full(false)
  tab.store(:local, "ticks", `{"by_day":{"another":false}}`, is_heard: false)
  tab.click("Include today")
  tab.reload()
  expect not tab.is_checked("Include today")
  expect (tab.stored(:local, "ticks") else "").contains("another")
}

test "a tab whose storage was full as it deleted a day still hears of another's deletion" {
  tab = open_on(counted_lap())
  for _ in 0..2 {
    start_new_day(tab)
    tab.click("Rider on")
  }

  other = open_tab("/")
  for (deleter, is_full) in [(tab, true), (other, false)] {
    start_new_day(tab)
    deleter.set_storage_full(is_full)
    deleter.click(css("#kept tbody tr:first-child .delete"))
    deleter.click("Delete day")
    deleter.set_storage_full(false)
    expect tab.is_disabled("Undo")
    tab.click("Rider on")
  }
}
