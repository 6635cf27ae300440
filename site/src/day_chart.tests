import json
import random
import test_tabs { BrowserTab, css, open_tab, role, wait }
import ./helpers {
  Reading, attributes, click_times, counted_lap, counter_shown, day_of, open_on, pick_lap,
  pull_away, save_count, start_new_day, worked_day,
}
import ./visit { Visit }

with test_tabs

fn in_lap(lap: Int, selector: Str) -> Text { "[role=tab]:nth-of-type({lap}) {selector}" }

test "the bars are the corrected loads, with those left behind on top" {
  tab = open_on(worked_day())
  expect [1, 2, 3].map(lap => attributes(tab, in_lap(lap, "rect"), "height"))
    == [["16", "20", "3", "16"], ["19", "2", "19", "7", "10"], ["11", "11"]]
  expect attributes(tab, in_lap(2, "rect"), "y") == ["-19", "-21", "-19", "-26", "-10"]
  expect attributes(tab, in_lap(2, "rect"), "x") == ["0.06", "0.06", "1.06", "1.06", "2.06"]
}

test "the line is the taps alone, and the dots are the head counts" {
  tab = open_on(worked_day())
  expect tab.attribute(css(in_lap(1, ".taps")), "points") == "0,-14 1,-14 1,-17 2,-17 2,-12 3,-12"
  expect tab.attribute(css(in_lap(1, ".count-dot")), "d") == "M2.5 -16h0"
  expect tab.attribute(css(in_lap(3, ".count-dot")), "d") == "M0.5 -11h0"
  expect tab.attribute(css(in_lap(1, ".seats")), "y1") == "-20"
  expect tab.count(css(".count-dot")) == 2
}

test "the chart makes room for a line that drifts below zero" {
  tab = open_on(day_of([]))
  click_times(tab, "Rider off", 10)
  expect tab.attribute(css(in_lap(1, "svg")), "viewBox") == "0 -21 3 27"
  expect tab.texts(css(".axis span")) == ["0", "10", "20"]
  expect tab.has_text(css(".legend"), "20 seats")
  expect (tab.attribute(css(".axis span", text: "0"), "style") else "").starts_with("top: 77.7")
}

test "the day's totals, and when each lap began" {
  tab = open_on(worked_day())
  expect tab.texts(css(".totals dd")) == ["26", "20", "7", "12"]
  expect tab.texts(css(".caption small")) == ["9:00 AM", "9:30 AM", "10:00 AM"]
}

test "the chart follows the bus, unless an earlier lap was chosen" {
  tab = open_on(worked_day())
  selected = css("[aria-selected=true] b")
  pull_away(tab, times: 2)
  expect tab.texts(selected) == ["Lap 4"]
  pick_lap(tab, 3)
  pull_away(tab, times: 3)
  expect tab.texts(selected) == ["Lap 3"]
  pick_lap(tab, 5)
  pull_away(tab, times: 3)
  expect tab.texts(selected) == ["Lap 6"]
}

test "a bus that begins the day at its fullest is said to have been that full" {
  // The day opens with 4 aboard.
  tab = open_on(day_of([]))
  click_times(tab, "Rider off", 3)
  expect tab.texts(css(".totals dd")) == ["0", "4", "0", "0"]
}

fn expect_lap(tab: BrowserTab, lap: Int) {
  expect tab.texts(css("[aria-selected=true] b, .ring .title")) == ["Lap {lap}", "Lap {lap}"]
  expect tab.count(role(:table, "Lap {lap}, stop by stop")) == 1
}

test "the chart follows the bus again once another tab has started a new day" {
  tab = open_on(counted_lap())
  pick_lap(tab, 1)
  other = open_tab("/")
  start_new_day(other)
  pull_away(tab, times: 4)
  expect counter_shown(tab) is Reading { whereabouts: "Lap 2 · Stop 2 of 3", stop: "Castle", .. }
  expect_lap(tab, 2)
  pick_lap(tab, 1)
  other.click("Rider on")
  expect_lap(tab, 1)
}

type Step = pick | next_stop | tap | undo | redo | count | new_day | sleep_into_another_day

fn lap_of_bus(tab: BrowserTab) -> Int {
  counter_shown(tab).whereabouts.words().list()[1].to_int() else panic("it begins with the lap")
}

test "whatever either tab does, a pick lasts just until its lap has gone or is the latest" {
  set_time_limit(120s)
  var rng = random.new(each(1, 2, 3, 4))
  tab = open_on(worked_day())
  other = open_tab("/")
  steps = Step.all + List.filled(4, Step.next_stop) + [:pick, :pick, :undo, :undo]
  var picked: Int? = none
  for turn in 0..60 {
    step = steps[rng.below(steps.size)]
    actor = if turn / 10 % 2 == 0 { tab } else { other }
    match step {
      :pick => {
        lap = max(lap_of_bus(tab) - rng.below(3), 1)
        pick_lap(tab, lap)
        picked = lap
      }
      :next_stop => {
        wait(500ms)
        actor.press("n")
      }
      :tap => actor.press("i")
      :undo => for _ in 0..2 { actor.press("ctrl+z") }
      :redo => actor.press("ctrl+shift+z")
      :count => if actor.count(css(".lap-table tbody .count")) > 0 {
        actor.click(css(".lap-table tbody tr:first-child .count"))
        save_count(actor, turn)
      }
      :new_day => { start_new_day(actor) }
      // A tab that was asleep never sees the new day's first lap as the latest.
      :sleep_into_another_day => {
        tab.store(:unsent, "day", json.encode(day_of(List.filled(6, Visit { offs: turn }))))
        picked = none
      }
    }

    if picked is some(lap) and lap >= lap_of_bus(tab) { picked = none }
    expect_lap(tab, picked else lap_of_bus(tab))
  }
}

test "Undo lets go of a pick that it makes the latest lap, and Redo doesn't bring it back" {
  tab = open_on(counted_lap())
  pull_away(tab, times: 3)
  pick_lap(tab, 2)
  tab.click("Undo")
  tab.click("Redo")
  expect_lap(tab, 3)
}
