import test_tabs { BrowserTab, css }
import ./helpers { day_of, open_on, worked_day }

with test_tabs

// The worked day leaves 2 at the Quay on lap 2, and 3 and then 7 at the Castle.
const reach = "Stops that the extra bus serves"

fn advice_shown(tab: BrowserTab) -> List<Text> { tab.texts(css(".choice :is(h3, p)")) }

test "the advice follows how far the extra bus goes" {
  tab = open_on(worked_day())
  tab.type(reach, "2")
  expect advice_shown(tab) == [
    "Join at Quay",
    "Following as far as Castle, it would have picked up 12 of the 12 left behind.",
    "Join at Quay on lap 2, at 9:30 AM, to pick up 9.",
  ]
  tab.type(reach, "1")
  expect advice_shown(tab) == [
    "Join at Castle",
    "It would have picked up 10 of the 12 left behind.",
    "Join at Castle on lap 2, at 9:40 AM, to pick up 7.",
  ]
  expect tab.texts(css(".headline"))
    == ["An extra bus would help most from Castle, picking up 10 of the 12 left behind."]
}

test "a run is at most a lap long, and can go on into the next" {
  tab = open_on(worked_day())
  expect tab.value(reach) == "3"
  expect advice_shown(tab)[1]
    == "Following as far as Quay, it would have picked up 12 of the 12 left behind."
}

test "a small bus fills up, and its size is remembered" {
  tab = open_on(worked_day())
  expect tab.value("Its seats") == "20"
  tab.type(reach, "1")
  tab.type("Its seats", "4")
  tab.press("enter")
  tab.type("Its seats", "0")
  tab.press("enter")
  tab.reload()
  expect advice_shown(tab)[1] == "It would have picked up 7 of the 12 left behind."
}

test "there's no advice until someone is left behind" {
  tab = open_on(day_of([]))
  expect tab.count(css(".headline")) == 0
    and tab.has_text(css("#extra-bus"), "Nobody has been left behind")
  tab.click("Left at the curb")
  expect advice_shown(tab)[2] == "Join at Quay on lap 1, to pick up 1."
}
