import json
import test_tabs { BrowserTab, css, open_tab }
import ./helpers { click_times, day_of, open_on, worked_day }
import ./visit { Visit }

with test_tabs

// The taps say 18: a count of 9, then 10 on, 2 off, and 2 on with 1 off.
fn open_dialog() -> BrowserTab {
  tab = open_on(day_of([Visit { ons: 5, head_count: 9 }, Visit { ons: 10 }, Visit { offs: 2 }]))
  click_times(tab, "Rider on", 2)
  tab.click("Rider off")
  tab.click("Head count")
  tab
}

test "a count shows how it will be spread, and then sets the load" {
  tab = open_dialog()
  expect tab.texts(css(".leg")) == ["Lap 2, between Quay and Castle"]
  tab.type("Riders aboard", "13")
  expect tab.texts(css(".verdict")) == [
    "That's 5 fewer than the 18 that the taps say. It's spread over the 3 stops since the count before.",
  ]
  expect tab.texts(css("dialog li .name")) == ["Castle", "Zoo", "Quay"]
  expect tab.texts(css("dialog li small")) == ["10 taps", "2 taps", "3 taps"]
  expect tab.texts(css("dialog li b")) == ["−3", "−1", "−1"]
  expect [1, 2, 3].map(row => tab.attribute(css("dialog li:nth-child({row}) i"), "style") else "")
    == ["width: 100%;", "width: 20%;", "width: 30%;"]
  expect tab.is_visible("Saving moves the counter on to Castle.")
  tab.click("Save count")
  expect tab.texts(css(".blind h2, .load, #last-count")) == ["Castle", "13", "Up to date"]
}

test "the preview is what the table gets, even if the bus has to run empty" {
  // The taps give 4, -2 and 3. Three fewer, shared 0 : 6 : 5, would leave -4 after the Castle.
  tab = open_on(day_of([Visit {}, Visit { offs: 6 }, Visit { ons: 5 }]))
  tab.click("Head count")
  tab.type("Riders aboard", "3")
  expect tab.is_visible("That's just what the taps say.")
  expect tab.texts(css("dialog li b")) == ["0", "+2", "−2"]
  tab.type("Riders aboard", "0")
  expect tab.has_text(css(".verdict"), "That's 3 fewer than the 3 that")
  expect tab.texts(css("dialog li b")) == ["0", "+2", "−5"]
  tab.click("Save count")
  tab.click(css("[role=tab] b", text: "Lap 1"))
  expect tab.texts(css(".lap-table .fix")) == ["0", "+2", "−5"]
}

test "a count that agrees with the taps corrects nothing" {
  tab = open_dialog()
  tab.type("Riders aboard", "18")
  expect tab.is_visible("That's just what the taps say.") and tab.count(css("dialog li")) == 0
}

test "a count that's blank or isn't a number of riders can't be saved" {
  tab = open_dialog()
  tab.type("Riders aboard", "7")
  tab.type("Riders aboard", each("", "-1", "2.5", "1000", "ten"))
  expect tab.is_disabled("Save count")
  tab.click("Cancel")
  expect tab.texts(css(".blind h2, .load, #last-count")) == ["Quay", "18", "2 stops since the last"]
}

test "a count of more than the seats is questioned, but still believed" {
  tab = open_dialog()
  tab.type("Riders aboard", "20")
  expect tab.count(css("dialog .alert")) == 0
  tab.type("Riders aboard", "21")
  expect tab.is_visible("That's more than the 20 seats. Is it right?")
  tab.press("enter")
  expect tab.texts(css(".load")) == ["21"]
}

test "a second count on the same leg replaces the first, and skips no stop" {
  tab = open_on(worked_day())
  tab.click("Head count")
  expect tab.is_visible("This replaces the count of 11.")
  tab.type("Riders aboard", "0")
  expect tab.has_text(css(".verdict"), "14 fewer than the 14") and tab.count(css("dialog li")) == 4
  tab.click("Save count")
  expect tab.texts(css(".blind h2, .load")) == ["Castle", "0"]
}

test "removing a count goes back to the taps" {
  tab = open_on(worked_day())
  tab.click("Head count")
  tab.click("Remove")
  expect tab.texts(css(".load, #last-count")) == ["14", "4 stops since the last"]
  expect tab.count(css(".overdue")) == 1
}

test "a count before the first stop sets the opening load" {
  tab = open_on(day_of([]))
  tab.click("Head count")
  expect tab.is_visible("Before the day's first stop, Quay") and not tab.is_visible("Remove")
  tab.type("Riders aboard", "9")
  tab.click("Save count")
  expect tab.texts(css(".blind h2, .load")) == ["Quay", "9"]
}

test "one Undo takes back a count, and the move to the next stop that came with it" {
  tab = open_dialog()
  tab.type("Riders aboard", "13")
  tab.click("Save count")
  tab.click("Undo")
  expect tab.texts(css(".blind h2, .load")) == ["Quay", "18"]
}

test "a half-typed count is dropped when another tab moves the bus on" {
  tab = open_dialog()
  tab.type("Riders aboard", "1")
  open_tab("/").click("Next stop")
  expect not tab.is_visible("Save count")
}

test "a count isn't put on another day, by a tab that didn't hear of that day" {
  tab = open_on(day_of([Visit { ons: 3 }]))
  tab.click("Head count")
  tab.type("Riders aboard", "7")
  tab.store(:unsent, "day", json.encode(worked_day()), is_heard: false)
  tab.click("Save count")
  expect tab.stored(:unsent, "day") == json.encode(worked_day())
}
