import json
import test_tabs { BrowserTab, css, open_tab }
import ./helpers {
  Reading, changes_shown, click_times, count_stop, counted_lap, counter_shown, day_of, full_town,
  lap_figures, left_at_castle, long_day, open_on, pick_lap, save_count, start_own_day, town,
  worked_day,
}
import ./visit { Visit }

with test_tabs

// The taps say 18: a count of 9, then 10 on, 2 off, and 2 on with 1 off.
fn open_dialog() -> BrowserTab {
  tab = open_on(day_of([Visit { ons: 5, head_count: 9 }, Visit { ons: 10 }, Visit { offs: 2 }]))
  click_times(tab, "Rider on", 2)
  tab.click("Rider off")
  tab.click("Head count")
  tab
}

test "a count shows how it will be spread, and then sets the load" {
  tab = open_dialog()
  expect tab.texts(css(".leg")) == ["Lap 2, between Quay and Castle"]
  tab.type("Riders aboard", "13")
  expect tab.texts(css(".verdict")) == [
    "That's 5 fewer than the 18 that the taps say. It's spread over the 3 stops since the count before.",
  ]
  expect tab.texts(css("dialog li .name")) == ["Castle", "Zoo", "Quay"]
  expect tab.texts(css("dialog li small")) == ["10 taps", "2 taps", "3 taps"]
  expect tab.texts(css("dialog li b")) == ["−3", "−1", "−1"]
  expect [1, 2, 3].map(row => tab.attribute(css("dialog li:nth-child({row}) i"), "style") else "")
    == ["width: 100%;", "width: 20%;", "width: 30%;"]
  expect tab.is_visible("Saving moves the counter on to Castle.")
  tab.click("Save count")
  expect tab.texts(css(".blind h2, .load, #last-count")) == ["Castle", "13", "Up to date"]
}

test "the preview is what the table gets, even if the bus has to run empty" {
  // The taps give 4, -2 and 3. Three fewer, shared 0 : 6 : 5, would leave -4 after the Castle.
  tab = open_on(day_of([Visit {}, Visit { offs: 6 }, Visit { ons: 5 }]))
  tab.click("Head count")
  tab.type("Riders aboard", "3")
  expect tab.is_visible("That's just what the taps say.")
  expect tab.texts(css("dialog li b")) == ["0", "+2", "−2"]
  tab.type("Riders aboard", "0")
  expect tab.has_text(css(".verdict"), "That's 3 fewer than the 3 that")
  expect tab.texts(css("dialog li b")) == ["0", "+2", "−5"]
  tab.click("Save count")
  pick_lap(tab, 1)
  expect tab.texts(css(".lap-table .fix")) == ["0", "+2", "−5"]
}

test "the verdict goes by the taps alone, so it can differ from the counter" {
  tab = open_tab("/")
  start_own_day(tab, town.stops, aboard: 0)
  count_stop(tab, offs: 5)
  tab.click("Next stop")
  count_stop(tab, ons: 5)
  expect counter_shown(tab).aboard == "5"
  tab.click("Head count")
  tab.type("Riders aboard", "5")
  expect tab.has_text(css(".verdict"), "That's 5 more than the 0 that the taps say")
  expect tab.is_visible("No Fix or Load would change.")
  tab.click("Save count")
  expect lap_figures(tab, 1) == ["+5 0 0", "0 5 5"]
}

test "a count that agrees with the taps corrects nothing" {
  tab = open_dialog()
  tab.type("Riders aboard", "18")
  expect tab.is_visible("That's just what the taps say.") and tab.count(css("dialog li")) == 0
  expect tab.is_visible("No Fix or Load would change.") and changes_shown(tab) == []
}

test "a count that's blank or isn't a number of riders can't be saved" {
  tab = open_dialog()
  tab.type("Riders aboard", "7")
  tab.type("Riders aboard", each("", "-1", "2.5", "1000", "ten"))
  expect tab.is_disabled("Save count")
  tab.click("Cancel")
  expect tab.texts(css(".blind h2, .load, #last-count")) == ["Quay", "18", "2 stops since the last"]
}

test "a count of more than the seats is questioned, but still believed" {
  tab = open_dialog()
  tab.type("Riders aboard", "20")
  expect tab.count(css("dialog .alert")) == 0
  tab.type("Riders aboard", "21")
  expect tab.is_visible("That's more than the 20 seats. Is it right?")
  tab.press("enter")
  expect counter_shown(tab).aboard == "21"
}

test "a second count on the same leg replaces the first, and skips no stop" {
  tab = open_on(worked_day())
  tab.click("Head count")
  expect tab.is_visible("This replaces the count of 11.")
  tab.type("Riders aboard", "0")
  expect tab.has_text(css(".verdict"), "14 fewer than the 14") and tab.count(css("dialog li")) == 4
  tab.click("Save count")
  expect counter_shown(tab) is Reading { stop: "Castle", aboard: "0", .. }
}

test "removing a count goes back to the taps" {
  tab = open_on(worked_day())
  tab.click("Head count")
  tab.click("Remove")
  tab.click("Remove count")
  expect tab.texts(css(".load, #last-count")) == ["14", "4 stops since the last"]
  expect tab.count(css(".overdue")) == 1
}

test "a count before the first stop sets the opening load" {
  tab = open_on(day_of([]))
  tab.click("Head count")
  expect tab.is_visible("Before the day's first stop, Quay") and not tab.is_visible("Remove")
  save_count(tab, 9)
  expect counter_shown(tab) is Reading { stop: "Quay", aboard: "9", .. }
}

test "one Undo takes back a count, and the move to the next stop that came with it" {
  tab = open_dialog()
  save_count(tab, 13)
  tab.click("Undo")
  expect counter_shown(tab) is Reading { stop: "Quay", aboard: "18", .. }
}

test "a half-typed count is dropped when another tab moves the bus on" {
  tab = open_dialog()
  tab.type("Riders aboard", "1")
  open_tab("/").click("Next stop")
  expect not tab.is_visible("Save count")
}

test "a count isn't put on another day, by a tab that didn't hear of that day" {
  tab = open_on(day_of([Visit { ons: 3 }]))
  tab.click("Head count")
  tab.type("Riders aboard", "7")
  tab.store(:unsent, "day", json.encode(worked_day()), is_heard: false)
  tab.click("Save count")
  expect tab.stored(:unsent, "day") == json.encode(worked_day())
}

test "a late count that agrees with the taps shows the fixes that it moves" {
  tab = open_on(counted_lap())
  pick_lap(tab, 1)
  tab.click("Add a head count after Quay")
  tab.type("Riders aboard", "14")
  expect tab.is_visible("That's just what the taps say.")
  expect tab.is_visible("The Fix or Load would change at 3 stops.")
  expect changes_shown(tab) == [
    "1 | Quay | +2 → 0 | 16 → 14",
    "1 | Castle | +1 → +2 | 20 → 19",
    "1 | Zoo | +1 → +2 | still 16",
  ]
  tab.click("Save count")
  expect lap_figures(tab, 1) == ["0 +2 +2", "14 19 16"] and lap_figures(tab, 2) == ["0", "16"]
}

test "a count's preview has the current stop, if that would change" {
  tab = open_on(day_of([Visit { ons: 3 }]))
  click_times(tab, "Rider off", 5)
  tab.click("Add a head count after Quay")
  tab.type("Riders aboard", "2")
  expect changes_shown(tab) == ["1 | Quay | 0 → −5 | 7 → 2", "1 | Castle | 0 → +3 | 2 → 0"]
}

test "a preview leaves out no stop, however many would change" {
  set_time_limit(120s)
  tab = open_on(day_of(List.filled(150, Visit { ons: 1, offs: 1 })))
  pick_lap(tab, 1)
  tab.click("Add a head count after Quay")
  tab.type("Riders aboard", "9")
  rows = changes_shown(tab)
  expect rows.size == 151 and rows[150] == "51 | Quay | still 0 | 4 → 9"
}

test "on a phone, a long preview keeps its figures and its buttons in view" {
  set_time_limit(120s)
  tab = open_on(long_day(stops: 60, laps: 2))
  tab.resize(360, 780)
  tab.click("Head count")
  tab.type("Riders aboard", "999")
  expect not tab.overflows_horizontally(css(".effect .compact-table"))
  (save, frame) = (tab.bounding_box("Save count"), tab.bounding_box(css("dialog")))
  expect save.y + save.height <= frame.y + frame.height
}

test "Remove shows what it would change, and waits to be confirmed" {
  tab = open_on(counted_lap())
  tab.click("Head count")
  tab.click("Remove")
  expect tab.is_visible("Remove the count of 16?") and tab.is_focused("Cancel")
  expect changes_shown(tab) == [
    "1 | Quay | +2 → 0 | 16 → 14",
    "1 | Castle | +1 → 0 | 20 → 17",
    "1 | Zoo | +1 → 0 | 16 → 12",
    "2 | Quay | still 0 | 16 → 12",
  ]
  if each(true, false) { tab.click("Cancel") } else { tab.press("escape") }
  expect tab.stored(:unsent, "day") == json.encode(counted_lap()) and tab.is_disabled("Undo")

  for button in ["Head count", "Remove", "Remove count"] { tab.click(button) }
  expect lap_figures(tab, 1) == ["0 0 0", "14 17 12"] and lap_figures(tab, 2) == ["0", "12"]
  tab.click("Undo")
  expect tab.stored(:unsent, "day") == json.encode(counted_lap())
}

test "a removal that would change nothing says so, and is dropped if another tab changes the day" {
  tab = open_on(day_of([Visit { ons: 3, head_count: 7 }]))
  tab.click("Head count")
  tab.click("Remove")
  expect tab.is_visible("No Fix or Load would change.") and tab.is_visible("Remove count")
  open_tab("/").click("Rider on")
  expect tab.count(css("dialog")) == 0
}

fn open_opening_count() -> BrowserTab {
  tab = open_on(counted_lap())
  expect tab.count(css(".opening")) == 0
  pick_lap(tab, 1)
  tab.click("Change the 4 aboard at the start")
  tab
}

test "the riders at the start can be mended, with a preview, as one step of Undo" {
  tab = open_opening_count()
  tab.type("Riders aboard", "4")
  expect tab.is_visible("No Fix or Load would change.") and changes_shown(tab) == []
  tab.type("Riders aboard", "6")
  expect tab.is_visible("The Fix or Load would change at 2 stops.")
  expect changes_shown(tab) == [
    "1 | Quay | +2 → +1 | 16 → 17",
    "1 | Castle | +1 → 0 | still 20",
    "1 | Zoo | still +1 | still 16",
  ]
  tab.click("Save count")
  expect lap_figures(tab, 1) == ["+1 0 +1", "17 20 16"]
    and tab.texts(css(".opening .count")) == ["6"]
  expect tab.texts(css(".lap-table :is(.offs, .ons)")) == ["0", "10", "1", "4", "5", "0"]
  expect tab.attribute(css("[aria-selected=true] .taps"), "points")
    == "0,-16 1,-16 1,-19 2,-19 2,-14 3,-14"
  expect counter_shown(tab)
    is Reading { whereabouts: "Lap 2 · Stop 1 of 3", stop: "Quay", aboard: "16", .. }
  tab.click("Undo")
  expect tab.texts(css(".opening .count")) == ["4"] and tab.is_disabled("Undo")
}

test "the riders at the start are from 0 to 999, and can't be removed" {
  tab = open_opening_count()
  for (typed, can_save) in [
    ("0", true), ("1000", false), ("999", true), ("-1", false), ("", false),
  ] {
    tab.type("Riders aboard", typed)
    expect tab.is_enabled("Save count") == can_save and not tab.is_visible("Remove")
  }

  tab.press("enter")
  expect tab.stored(:unsent, "day") == json.encode(counted_lap())
}

test "mending the riders at the start leaves the counter at a stop that has taps" {
  tab = open_on(day_of([]))
  click_times(tab, "Rider on", 3)
  tab.click("Change the 4 aboard at the start")
  tab.type("Riders aboard", "20")
  expect changes_shown(tab) == ["1 | Quay | still 0 | 7 → 23"]
  tab.click("Save count")
  expect counter_shown(tab) is Reading { stop: "Quay", aboard: "23", ons: "3", .. }
}

test "a count after a full stop is only spread over the stops since then" {
  tab = open_on(left_at_castle(full_town))
  click_times(tab, "Rider off", 5)
  tab.click("Head count")
  tab.type("Riders aboard", "13")
  expect tab.texts(css(".verdict")) == [
    "That's 2 fewer than the 15 that the taps say. It all goes on the one stop since the last Full stop.",
  ]
  expect tab.texts(css("dialog li :is(.name, b)")) == ["Zoo", "−2"]
  expect changes_shown(tab) == ["1 | Zoo | 0 → −2 | 15 → 13"]
  tab.click("Save count")
  expect lap_figures(tab, 1) == ["+2 +1 −2", "16 20 13"]
}

test "a count at a full stop takes the place of the seats, until it's removed" {
  tab = open_on(left_at_castle(full_town))
  tab.click("Head count")
  tab.type("Riders aboard", "18")
  expect tab.texts(css(".verdict")) == [
    "That's 1 more than the 17 that the taps say. It's spread over the 2 stops since the count before.",
  ]
  tab.click("Save count")
  expect lap_figures(tab, 1) == ["+1 0 0", "15 18 18"]
  tab.click("Head count")
  tab.click("Remove")
  expect changes_shown(tab) == [
    "1 | Quay | +1 → +2 | 15 → 16",
    "1 | Castle | 0 → +1 | 18 → 20",
    "1 | Zoo | still 0 | 18 → 20",
  ]
  tab.click("Remove count")
  expect lap_figures(tab, 1) == ["+2 +1 0", "16 20 20"]
}

test "mending the riders at the start goes no further than the first full stop" {
  tab = open_on(left_at_castle(full_town))
  tab.click("Change the 4 aboard at the start")
  tab.type("Riders aboard", "5")
  expect changes_shown(tab) == ["1 | Quay | +2 → +1 | still 16", "1 | Castle | still +1 | still 20"]
}
