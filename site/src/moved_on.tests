import json
import test_tabs { BrowserTab, css, wait }
import ./helpers { Reading, click_times, counter_shown, day_of, make_head_count, open_on }
import ./visit { Visit }

with test_tabs

fn is_asking(tab: BrowserTab) -> Bool { tab.is_visible("Stay at this stop") }

// A head count has just moved the counter on from the Quay to the Castle.
fn open_moved_on() -> BrowserTab {
  tab = open_on(day_of([]))
  click_times(tab, "Rider on", 3)
  make_head_count(tab, 7)
  tab
}

test "Next stop asks once after a count has moved the counter on, and staying changes nothing" {
  tab = open_moved_on()
  saved = tab.stored(:unsent, "day")
  if each(true, false) { tab.click("Next stop") } else { tab.press("n") }
  expect tab.is_visible("The head count has already moved you on to Castle.")
  answer = each("button", "enter", "escape")
  if answer == "button" { tab.click("Stay at this stop") } else { tab.press(answer) }
  expect counter_shown(tab).stop == "Castle" and tab.stored(:unsent, "day") == saved
  tab.click("Next stop")
  expect counter_shown(tab).stop == "Zoo" and not is_asking(tab)
}

test "leaving moves on at once, as one step of Undo" {
  tab = open_moved_on()
  tab.click("Next stop")
  wait(1s)
  tab.click("Leave with no taps")
  expect counter_shown(tab).stop == "Zoo" and not is_asking(tab)
  tab.click("Undo")
  expect counter_shown(tab).stop == "Castle"
}

test "a double press of a key can't answer leave" {
  tab = open_moved_on()
  key = each("n", "enter", "space")
  tab.press_in("Next stop", key)
  tab.press(key)
  expect counter_shown(tab).stop == "Castle"
}

test "nor can a double tap, even if Leave comes up under the thumb" {
  set_time_limit(120s)
  tab = open_moved_on()
  tab.click("Next stop")
  wait(500ms)
  (leave, frame) = (tab.bounding_box("Leave with no taps"), tab.bounding_box(css("dialog")))
  tab.finger_down(css("dialog"), leave.x - frame.x + 20.0, leave.y - frame.y + 20.0)
  tab.finger_up()
  expect counter_shown(tab).stop == "Castle" and is_asking(tab)
}

test "a double tap on Leave can't skip a stop, even if Next stop comes up under the thumb" {
  tab = open_moved_on()
  tab.click("Next stop")
  wait(1s)
  tab.click("Leave with no taps")
  wait(120ms)
  tab.click("Next stop")
  expect counter_shown(tab).stop == "Zoo" and not is_asking(tab)
}

test "with the other thumb on a tally it still asks, and that rider is counted" {
  set_time_limit(120s)
  tab = open_moved_on()
  tab.finger_down("Next stop", 10.0, 10.0, finger: 1)
  tab.finger_down("Rider on", 10.0, 10.0, finger: 2)
  for finger in [1, 2] { tab.finger_up(finger: finger) }
  expect is_asking(tab)
  tab.click("Stay at this stop")
  expect counter_shown(tab) is Reading { stop: "Castle", ons: "1", .. }
}

// What may come between the count and Next stop, and whether the page then still asks.
table Between    | presses: List<Str>                       | asks: Bool {
  tap            | ["Rider on"]                             | false
  tap_taken_back | ["Left at the curb", "Take back one: Left at the curb"] | false
  tap_undone     | ["Rider on", "Undo"]                     | false
  count_undone   | ["Undo"]                                 | false
  count_redone   | ["Undo", "Redo"]                         | false
  count_removed  | ["Head count", "Remove", "Remove count"] | false
  new_day        | ["New day", "Start counting"]            | false
  count_canceled | ["Head count", "Cancel"]                 | true
  same_route     | ["Route", "Save route"]                  | true
  download       | ["Download"]                             | true
}

test "it asks only if Next stop is the very next change to the day" {
  between = each(Between.all)
  tab = open_moved_on()
  for button in between.presses { tab.click(button) }
  was_at = counter_shown(tab).stop
  tab.click("Next stop")
  expect is_asking(tab) == between.asks and (counter_shown(tab).stop == was_at) == between.asks
}

test "it doesn't ask after a count that left the counter where it was" {
  tab = open_on(day_of([]))
  click_times(tab, "Rider on", 3)
  tab.click("Next stop")
  make_head_count(tab, 7)
  tab.click("Next stop")
  expect counter_shown(tab).stop == "Zoo" and not is_asking(tab)
}

test "it doesn't ask once another tab has changed the day, heard or not" {
  tab = open_moved_on()
  tab.store(:unsent, "day", json.encode(day_of([Visit {}])), is_heard: each(true, false))
  tab.click("Next stop")
  expect counter_shown(tab).stop == "Zoo" and not is_asking(tab)
}

test "it doesn't ask after a count that was dropped" {
  tab = open_on(day_of([]))
  tab.click("Rider on")
  tab.store(:unsent, "day", json.encode(day_of([Visit {}])), is_heard: false)
  make_head_count(tab, 7)
  tab.click("Next stop")
  expect counter_shown(tab).stop == "Zoo" and not is_asking(tab)
}

test "the question can't leave a stop that another tab has since come to" {
  tab = open_moved_on()
  tab.click("Next stop")
  wait(1s)
  is_heard = each(true, false)
  tab.store(:unsent, "day", json.encode(day_of([Visit {}, Visit {}])), is_heard: is_heard)
  if not is_heard { tab.click("Leave with no taps") }
  expect counter_shown(tab).stop == "Zoo" and not is_asking(tab)
}
