import json
import test_tabs { BrowserTab, css, open_tab }
import ./helpers { day_of, open_on, town, worked_day }
import ./route { Route }
import ./visit { Visit }

with test_tabs

// The worked day leaves 2 at the Quay on lap 2, and 3 and then 7 at the Castle.
const reach = "Stops that the extra bus serves"

fn advice_shown(tab: BrowserTab) -> List<Text> { tab.texts(css(".choice :is(h3, p)")) }

test "the advice follows how far the extra bus goes" {
  tab = open_on(worked_day())
  tab.type(reach, "2")
  expect advice_shown(tab) == [
    "Join at Quay",
    "Following as far as Castle, it would have picked up 12 of the 12 left behind.",
    "Join at Quay on lap 2, at 9:30 AM, to pick up 9.",
  ]
  tab.type(reach, "1")
  expect advice_shown(tab) == [
    "Join at Castle",
    "It would have picked up 10 of the 12 left behind.",
    "Join at Castle on lap 2, at 9:40 AM, to pick up 7.",
  ]
  expect tab.texts(css(".headline"))
    == ["An extra bus would help most from Castle, picking up 10 of the 12 left behind."]
}

test "a run is at most a lap long, and can go on into the next" {
  tab = open_tab("/")
  tab.type(reach, "8")
  tab.store(:unsent, "day", json.encode(worked_day()))
  expect tab.value(reach) == "3"
  expect advice_shown(tab)[1]
    == "Following as far as Quay, it would have picked up 12 of the 12 left behind."
}

test "a small bus fills up, and its size is remembered" {
  tab = open_on(worked_day())
  expect tab.value("Its seats") == "20"
  tab.type(reach, "1")
  tab.type("Its seats", "4")
  tab.press("enter")
  tab.type("Its seats", "0")
  tab.press("enter")
  tab.reload()
  expect advice_shown(tab)[1] == "It would have picked up 7 of the 12 left behind."
}

test "there's no advice until someone is left behind" {
  tab = open_on(day_of([]))
  expect tab.count(css(".headline")) == 0
    and tab.has_text(css("#extra-bus"), "Nobody has been left behind")
  tab.click("Left at the curb")
  expect advice_shown(tab)[2] == "Join at Quay on lap 1, to pick up 1."
}

test "the table has everyone left behind, by stop and lap, and what joining there would pick up" {
  tab = open_on(worked_day())
  tab.type(reach, "2")
  expect tab.texts(css(".curb-table thead th"))
    == ["Stop", "Lap 1", "Lap 2", "Lap 3", "All day", "Join here"]
  expect tab.texts(css(".curb-table .name span")) == ["Quay", "Castle", "Zoo"]
  expect tab.texts(css(".curb-table td:not(:has(.name))")).chunks(5).map(cells => cells.join(","))
    == ["0,2,0,2,12", "3,7,0,10,10", "0,0,,0,2"]
  expect tab.texts(css(".curb-table .best")) == ["12"]
  expect ["7", "3"].map(people => tab.attribute(css(".heat", text: people), "style") else "")
    == ["--heat: 58%;", "--heat: 29%;"]
}

test "the map has a blot for each stop's people, and the run goes clockwise from the best stop" {
  tab = open_on(worked_day())
  expect tab.texts(css(".map .people, .map .total")) == ["2", "10", "12"]
  expect tab.attribute(css(".place-1 .blot"), "r") == "21"
    and tab.count(css(".place-2 .quiet")) == 1

  // That's from a third of a turn round to the top, which is the long way.
  expect tab.texts(css(".map .chosen")) == ["Castle"]
  expect tab.attribute(css(".map .run"), "d") == "M62.4 36.0A72.0 72.0 0 1 1 0.0 -72.0"
  tab.type(reach, "1")
  expect tab.count(css(".map .run")) == 0
  expect tab.attribute(css(".map .joining"), "transform") == "translate(62.4 36)"
}

// Ten laps, with names of 40 letters that can't be broken at a space, and totals of four digits.
fn open_wide_day() -> BrowserTab {
  names = ["W", "m", "x"].map(letter => letter.repeat(40))
  open_on(day_of(List.filled(29, Visit { left_behind: 120 }), Route {
    ..town,
    stops: names,
    seats: 200,
  }))
}

// Where a column's cells begin and end, across the window. Its heading is one of them.
fn column_edges(tab: BrowserTab, column: Int) -> (F64, F64) {
  boxes = tab.bounding_boxes(css(".curb-table tr > :nth-child({column})"))
  expect boxes.size > 1 and boxes.all(box => box.x == boxes[0].x)
  (boxes[0].x, boxes[0].x + boxes[0].width)
}

test "each stop's name, All day and Join here stay in view, and every lap scrolls in between" {
  set_time_limit(120s)
  (width, laps) = each((360, 5), (360, 10), (600, 10), (1280, 10))
  tab = if laps == 5 { open_tab("/") } else { open_wide_day() }
  tab.resize(width, 780)
  scroller = css(".curb-table .compact-table")
  frame = tab.bounding_box(scroller)
  expect not tab.overflows_horizontally(css("html"))
  expect frame.x >= 0.0 and frame.x + frame.width <= F64(width)
  for row in ["thead tr", "tbody tr:first-child"] {
    for column in [1, laps + 2, laps + 3] {
      expect not tab.overflows_horizontally(css(".curb-table {row} > :nth-child({column})"))
    }
  }

  for lap in 1..=laps {
    [name, all_day, join_here] =
      [1, laps + 2, laps + 3].map(column => column_edges(tab, column)) else panic("it has three")
    expect frame.x - 1.0 <= name.0
      and all_day.1 - 1.0 <= join_here.0
      and join_here.1 <= frame.x + frame.width + 1.0
    tab.scroll_by(scroller, column_edges(tab, lap + 1).0 - name.1, 0.0)
    (from, to) = column_edges(tab, lap + 1)
    expect name.1 - 1.0 <= from and to <= all_day.0 + 1.0
  }
}
