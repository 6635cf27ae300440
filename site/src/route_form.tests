import test_tabs { BrowserTab, css, open_tab }
import ./helpers { day_of, long_day, open_on, worked_day }

with test_tabs

fn place(tab: BrowserTab) -> List<Text> {
  tab.texts(css("h1, .whereabouts, .blind h2, .load, #next-name"))
}

fn problem(tab: BrowserTab) -> Text { tab.texts(css(".problem")).join("") }

test "a visitor goes from the sample to a route of their own, and is told what's missing" {
  tab = open_tab("/")
  tab.click("Start your own")
  expect problem(tab) == "Say how many seats the bus has, from 1 to 999."
    and tab.count(css("dialog .alert")) == 0
  tab.type("Seats on the bus", "30")
  tab.type("Stop 1", " Pier ")
  tab.type("Stop 2", "  ")
  expect problem(tab) == "Name at least two stops." and tab.is_disabled("Start counting")
  tab.type("Stop 4", "Park")
  tab.type("Aboard at the start", "")
  expect problem(tab) == "Say how many riders are aboard, from 0 to 999."
  tab.type("Aboard at the start", "5")
  tab.click("Start counting")
  expect place(tab) == ["My route", "Lap 1 · Stop 1 of 2", "Pier", "5", "Park"]
  expect tab.is_visible("25 seats free") and not tab.is_visible("Start your own")
}

test "Enter goes down the stops and adds one, and doesn't start the day" {
  tab = open_on(worked_day())
  tab.click("New day")
  tab.press_in("Stop 2", "enter")
  expect tab.is_focused("Stop 3")
  tab.press("enter")
  expect tab.is_focused("Stop 4") and tab.is_visible("Start counting")
}

test "a new day keeps the route, warns of what it replaces, and can be undone" {
  tab = open_on(worked_day())
  tab.click(css("[role=tab] b", text: "Lap 2"))
  tab.click("New day")
  expect tab.has_text(css("dialog .alert"), "This replaces the counts")
  tab.click("Remove stop 1")
  tab.click("Start counting")
  expect place(tab) == ["Town", "Lap 1 · Stop 1 of 2", "Castle", "0", "Zoo"]
  tab.click("Undo")
  expect tab.texts(css(".ring .title")) == ["Lap 3"]
  expect place(tab) == ["Town", "Lap 3 · Stop 2 of 3", "Castle", "11", "Zoo"]
}

test "a form that's canceled changes nothing, and starts afresh next time" {
  tab = open_on(worked_day())
  tab.click("New day")
  tab.type("Stop 1", "Elsewhere")
  tab.click("Cancel")
  expect tab.is_disabled("Undo")
  tab.click("Route")
  expect tab.value("Stop 1") == "Quay"
}

test "once counting has begun, stops can be renamed but not removed" {
  tab = open_on(worked_day())
  tab.click("Route")
  expect not tab.is_visible("Remove stop 1")
  tab.type("Stop 2", "")
  expect problem(tab) == "Every stop needs a name." and tab.is_disabled("Save route")
  tab.type("Stop 2", "Palace")
  tab.type("Route name", "City")
  tab.type("Seats on the bus", "12")
  tab.click("Save route")
  expect place(tab) == ["City", "Lap 3 · Stop 2 of 3", "Palace", "11", "Zoo"]
    and tab.is_visible("1 seat free")
}

test "before the first tap, stops can be added and moved" {
  tab = open_on(day_of([]))
  tab.click("Route")
  tab.click("Add a stop")
  tab.type("Stop 4", "Mill")
  tab.press_in("Move Mill", "space")
  for _ in 0..3 { tab.press("up") }
  tab.press("space")
  tab.click("Save route")
  expect place(tab) == ["Town", "Lap 1 · Stop 1 of 4", "Mill", "4", "Quay"]
}

test "a route can have 60 stops, and no more" {
  tab = open_on(long_day(stops: 59, laps: 0))
  tab.click("Route")
  tab.click("Add a stop")
  tab.type("Stop 60", "Mill")
  expect tab.is_disabled("Add a stop")
  tab.click("Save route")
  expect place(tab)[1] == "Lap 1 · Stop 1 of 60"
}

test "stops that are being moved are dropped when another tab begins to count" {
  tab = open_on(day_of([]))
  tab.click("Route")
  tab.press_in("Move Zoo", "space")
  tab.press("up")
  tab.press("space")
  expect tab.is_visible("Save route")
  open_tab("/").click("Rider on")
  expect not tab.is_visible("Save route") and place(tab)[4] == "Castle"
}
