import json
import test_tabs { BrowserTab, css, open_tab }
import ./helpers { Reading, counter_shown, day_of, long_day, open_on, pick_lap, worked_day }

with test_tabs

fn problem(tab: BrowserTab) -> Text { tab.texts(css(".problem")).join("") }

test "a visitor goes from the sample to a route of their own, and is told what's missing" {
  tab = open_tab("/")
  tab.click("Start your own")
  expect problem(tab) == "Say how many seats the bus has, from 1 to 999."
    and tab.count(css("dialog .alert")) == 0
    and not tab.has_text(css("dialog"), "will be kept")
  tab.type("Seats on the bus", "30")
  tab.type("Stop 1", " Pier ")
  tab.type("Stop 2", "  ")
  expect problem(tab) == "Name at least two stops." and tab.is_disabled("Start counting")
  tab.type("Stop 4", "Park")
  tab.type("Aboard at the start", "")
  expect problem(tab) == "Say how many riders are aboard, from 0 to 999."
  tab.type("Aboard at the start", "5")
  tab.click("Start counting")
  expect tab.texts(css("h1")) == ["My route"]
  expect counter_shown(tab) is Reading {
    whereabouts: "Lap 1 · Stop 1 of 2",
    stop: "Pier",
    aboard: "5",
    next_stop: "Park",
    ..,
  }

  expect tab.is_visible("25 seats free") and not tab.is_visible("Start your own")
}

test "Enter goes down the stops and adds one, and doesn't start the day" {
  tab = open_on(worked_day())
  tab.click("New day")
  tab.press_in("Stop 2", "enter")
  expect tab.is_focused("Stop 3")
  tab.press("enter")
  expect tab.is_focused("Stop 4") and tab.is_visible("Start counting")
}

test "a new day keeps the route, says that the last will be kept, and can be undone" {
  tab = open_on(worked_day())
  pick_lap(tab, 2)
  tab.click("New day")
  expect tab.has_text(css("dialog"), "will be kept") and tab.count(css("dialog .alert")) == 0
  tab.click("Remove stop 1")
  tab.click("Start counting")
  expect tab.texts(css("h1")) == ["Town"]
  expect counter_shown(tab) is Reading {
    whereabouts: "Lap 1 · Stop 1 of 2",
    stop: "Castle",
    aboard: "0",
    next_stop: "Zoo",
    ..,
  }

  tab.click("Undo")
  expect tab.texts(css(".ring .title")) == ["Lap 3"]
  expect tab.texts(css("h1")) == ["Town"]
  expect counter_shown(tab) is Reading {
    whereabouts: "Lap 3 · Stop 2 of 3",
    stop: "Castle",
    aboard: "11",
    next_stop: "Zoo",
    ..,
  }
}

test "a form that's canceled changes nothing, and starts afresh next time" {
  tab = open_on(worked_day())
  tab.click("New day")
  tab.type("Stop 1", "Elsewhere")
  tab.click("Cancel")
  expect tab.is_disabled("Undo")
  tab.click("Route")
  expect tab.value("Stop 1") == "Quay"
}

test "once counting has begun, stops can be renamed but not removed" {
  tab = open_on(worked_day())
  tab.click("Route")
  expect not tab.is_visible("Remove stop 1")
  tab.type("Stop 2", "")
  expect problem(tab) == "Every stop needs a name." and tab.is_disabled("Save route")
  tab.type("Stop 2", "Palace")
  tab.type("Route name", "City")
  tab.type("Seats on the bus", "12")
  tab.click("Save route")
  expect tab.texts(css("h1")) == ["City"]
  expect counter_shown(tab) is Reading {
    whereabouts: "Lap 3 · Stop 2 of 3",
    stop: "Palace",
    aboard: "11",
    next_stop: "Zoo",
    ..,
  }

  expect tab.is_visible("1 seat free")
}

test "before the first tap, stops can be added and moved" {
  tab = open_on(day_of([]))
  tab.click("Route")
  tab.click("Add a stop")
  tab.type("Stop 4", "Mill")
  tab.press_in("Move Mill", "space")
  for _ in 0..3 { tab.press("up") }
  tab.press("space")
  tab.click("Save route")
  expect tab.texts(css("h1")) == ["Town"]
  expect counter_shown(tab) is Reading {
    whereabouts: "Lap 1 · Stop 1 of 4",
    stop: "Mill",
    aboard: "4",
    next_stop: "Quay",
    ..,
  }
}

test "a route can have 60 stops, and no more" {
  tab = open_on(long_day(stops: 59, laps: 0))
  tab.click("Route")
  tab.click("Add a stop")
  tab.type("Stop 60", "Mill")
  expect tab.is_disabled("Add a stop")
  tab.click("Save route")
  expect counter_shown(tab).whereabouts == "Lap 1 · Stop 1 of 60"
}

test "stops that are being moved are dropped when another tab begins to count" {
  tab = open_on(day_of([]))
  tab.click("Route")
  tab.press_in("Move Zoo", "space")
  tab.press("up")
  tab.press("space")
  expect tab.is_visible("Save route")
  open_tab("/").click("Rider on")
  expect not tab.is_visible("Save route") and counter_shown(tab).next_stop == "Castle"
}

const question = "Drop what you've typed?"

test "Escape asks before it drops a changed form, and going on keeps all that was typed" {
  tab = open_on(worked_day())
  tab.click(each("New day", "Route"))
  tab.type("Stop 2", "Palace")
  tab.type("Seats on the bus", "many")
  tab.press("escape")
  expect tab.is_visible(question) and tab.is_focused("Go on")
  tab.click("Go on")
  expect tab.value("Stop 2") == "Palace" and tab.value("Seats on the bus") == "many"
  tab.press("escape")
  tab.click("Drop it")
  expect tab.count(css("dialog")) == 0 and tab.stored(:unsent, "day") == json.encode(worked_day())
}

test "Escape closes a form at once if it's as it opened" {
  tab = open_on(worked_day())
  opener = each("New day", "Route")
  tab.click(opener)
  tab.press("escape")
  expect tab.count(css("dialog")) == 0
  tab.click(opener)
  for seats in ["21", "20"] { tab.type("Seats on the bus", seats) }
  tab.press("escape")
  expect tab.count(css("dialog")) == 0
}

test "any change to a form is enough for Escape to ask" {
  tab = open_tab("/")
  tab.click("Start your own")
  control = each(
    "Route name",
    "Seats on the bus",
    "Aboard at the start",
    "Stop 3",
    "Add a stop",
    "Remove stop 1",
    "We only leave people when full",
  )
  if control is "Add a stop" | "Remove stop 1" | "We only leave people when full" {
    tab.click(control)
  } else {
    tab.type(control, each("7", "1000"))
  }

  tab.press("escape")
  expect tab.is_visible(question)
}

test "moving a stop is a change too" {
  tab = open_on(day_of([]))
  tab.click("Route")
  tab.press_in("Move Zoo", "space")
  for key in ["up", "space", "escape"] { tab.press(key) }
  expect tab.is_visible(question)
}

// After a few Escapes in a row, Chromium sends each to both dialogs, so the form asks again at
// once.
test "no number of Escapes drops what was typed" {
  set_time_limit(120s)
  tab = open_on(worked_day())
  tab.click("New day")
  expect tab.bounding_box(css("dialog")).width > 0.0  // This moves the test to Chromium.
  tab.type("Stop 2", "Palace")
  for _ in 0..2 { tab.press("escape") }
  expect not tab.is_visible(question) and tab.value("Stop 2") == "Palace"
  for _ in 0..7 { tab.press("escape") }
  tab.click("Go on")
  tab.click("Start counting")
  expect counter_shown(tab).next_stop == "Palace"
}

test "another tab's change drops the route's form with its question, but not a new day's" {
  tab = open_on(worked_day())
  opener = each("New day", "Route")
  tab.click(opener)
  tab.type("Stop 2", "Palace")
  tab.press("escape")
  open_tab("/").click("Rider on")
  expect tab.count(css("dialog")) == (if opener == "Route" { 0 } else { 2 })
}

test "another tab's new route isn't a change to a new day's form" {
  tab = open_on(worked_day())
  tab.click("New day")
  tab.store(:unsent, "day", json.encode(long_day(stops: 4, laps: 0)))
  tab.press("escape")
  expect tab.count(css("dialog")) == 0
}

test "a number that's out of range can't be saved, and is still there to mend after Escape" {
  tab = open_on(worked_day())
  tab.click("New day")
  (field, typed) = each(
    ("Seats on the bus", "0"),
    ("Seats on the bus", "1000"),
    ("Aboard at the start", "-1"),
    ("Aboard at the start", "1000"),
  )
  tab.type(field, typed)
  tab.press("escape")
  tab.click("Go on")
  expect tab.value(field) == typed and tab.is_disabled("Start counting")
}
