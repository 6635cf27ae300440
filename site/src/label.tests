import test_tabs { BrowserTab, css }
import ./helpers {
  Reading, changes_shown, counter_shown, day_of, downloaded_column, open_on, pick_lap, town,
}
import ./visit { Visit }

fn texts_for(stops: List<Text>) -> List<Text> {
  labels(Route { ..town, stops }).map(label => label.text())
}

test "only stops that share a name get their numbers, whatever its case or alphabet" {
  expect texts_for(["Pier", "PIER", "Pier 2", "pier"])
    == ["Pier (stop 1)", "PIER (stop 2)", "Pier 2", "pier (stop 4)"]
  expect texts_for(["Église", "Eglise", "éGLISE"])
    == ["Église (stop 1)", "Eglise", "éGLISE (stop 3)"]
}

// The bus has come round to the Quay, having left 6 at its second call at Central.
fn open_twice_round(name: Str = "Central") -> BrowserTab {
  open_on(day_of([Visit {}, Visit { ons: 1 }, Visit {}, Visit { ons: 1, left_behind: 6 }], Route {
    ..town,
    stops: ["Quay", name, "Zoo", name],
  }))
}

test "the advice and the spreadsheet say which call, until one is renamed" with test_tabs {
  tab = open_twice_round()
  expect tab.texts(css(".headline, .choice :is(h3, p)")) == [
    "An extra bus would help most from Central (stop 4), picking up 6 of the 6 left behind.",
    "Join at Central (stop 4)",
    "Following as far as Central (stop 2), it would have picked up 6 of the 6 left behind.",
    "Join at Central (stop 4) on lap 1, at 9:30 AM, to pick up 6.",
  ]
  named: List<Text> = ["Quay", "Central (stop 2)", "Zoo", "Central (stop 4)"]
  expect tab.texts(css(".map .name")) == named
  expect downloaded_column(tab, "Download", "Stop")[..4] == named
  expect tab.texts(css(".curb-table .name span")) == ["Quay", "Central", "Zoo", "Central"]

  tab.click("Route")
  expect tab.value("Stop 2") == "Central" and tab.value("Stop 4") == "Central"
  tab.type("Stop 2", "Market")
  tab.click("Save route")
  expect tab.is_visible("Join at Central")
  expect downloaded_column(tab, "Download", "Stop")[..4] == ["Quay", "Market", "Zoo", "Central"]
}

test "the counter and head counts say which call" with test_tabs {
  tab = open_twice_round()
  expect counter_shown(tab) is Reading { stop: "Quay", next_stop: "Central (stop 2)", .. }
  tab.click("Rider on")
  tab.click("Head count")
  tab.type("Riders aboard", "10")
  expect tab.is_visible("Lap 2, between Quay and Central (stop 2)")
  expect tab.is_visible("Saving moves the counter on to Central (stop 2).")
  expect tab.texts(css("dialog li .name"))
    == ["Quay", "Central (stop 2)", "Zoo", "Central (stop 4)", "Quay"]
  expect changes_shown(tab)[2] == "1 | Central (stop 4) | 0 → +1 | 6 → 8"
  tab.click("Save count")
  expect counter_shown(tab).stop == "Central (stop 2)"
  tab.click("Next stop")
  expect tab.is_visible("The head count has already moved you on to Central (stop 2).")
  tab.click("Stay at this stop")
  pick_lap(tab, 1)
  tab.click("Add a head count after Central (stop 4)")
  expect tab.is_visible("Lap 1, between Central (stop 4) and Quay")
}

fn expect_number_in_view(tab: BrowserTab, holder: Str) {
  (number, room) = (tab.bounding_box(css("{holder} .suffix")), tab.bounding_box(css(holder)))
  expect number.x + number.width <= min(room.x + room.width + 1.0, 360.0)
  expect number.y + number.height / 2.0 <= room.y + room.height
}

test "on a phone, a long name is cut short, and not its number" with test_tabs {
  set_time_limit(120s)
  tab = open_twice_round(name: "National Museum of Natural History, east gate")
  tab.resize(360, 780)
  expect_number_in_view(tab, "#next-name")
  tab.click("Next stop")
  expect_number_in_view(tab, ".blind h2")
  tab.click("Head count")
  tab.type("Riders aboard", "10")
  expect_number_in_view(tab, "dialog li:nth-child(2) .name")
}
