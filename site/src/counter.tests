import json
import random
import test_tabs { BrowserTab, css, open_tab, wait }
import ./day { Tally }
import ./helpers {
  Reading, click_times, counter_shown, day_of, make_head_count, open_on, town, worked_day,
}
import ./route { Route, Seats }
import ./visit { Visit }

with test_tabs

test "taps change their own tally, and only on and off change the load" {
  tab = open_on(day_of([]))
  click_times(tab, "Rider on", 5)
  click_times(tab, "Rider off", 2)
  click_times(tab, "Left at the curb", 4)
  expect counter_shown(tab) is Reading { offs: "2", ons: "5", left: "4", aboard: "7", .. }
  expect tab.is_visible("13 seats free")
  tab.click("Take back one: Rider on")
  tab.click("Take back one: Left at the curb")
  expect counter_shown(tab) is Reading { offs: "2", ons: "4", left: "3", aboard: "6", .. }
}

test "the last stop leads into a new lap, with the riders still aboard" {
  tab = open_on(day_of([Visit { ons: 3 }, Visit {}]))
  expect counter_shown(tab)
    is Reading { whereabouts: "Lap 1 · Stop 3 of 3", stop: "Zoo", next_stop: "Quay", .. }
  expect tab.is_visible("Next stop, on a new lap")
  tab.click("Rider on")
  tab.click("Next stop")
  expect counter_shown(tab)
    is Reading { whereabouts: "Lap 2 · Stop 1 of 3", stop: "Quay", next_stop: "Castle", .. }
  expect counter_shown(tab) is Reading { offs: "0", ons: "0", left: "0", aboard: "8", .. }
  expect tab.count(css(".line .here:first-child")) == 1 and tab.count(css(".line .passed")) == 0
  expect tab.is_disabled("Take back one: Rider on")
}

test "tapping off more riders than are aboard keeps the taps, and shows an empty bus" {
  tab = open_on(day_of([]))
  click_times(tab, "Rider off", 6)
  expect counter_shown(tab) is Reading { offs: "6", ons: "0", left: "0", aboard: "0", .. }
}

test "the counter says when the bus is full" {
  tab = open_on(day_of([Visit { ons: 15 }]))
  expect tab.texts(css(".room")) == ["1 seat free"]
  tab.click("Rider on")
  expect tab.texts(css(".room")) == ["Every seat taken"] and tab.count(css(".rider.aboard")) == 18
  tab.click("Rider on")
  expect tab.texts(css(".room")) == ["1 without a seat"]
}

fn press_next_stop(tab: BrowserTab, by_key: Bool) {
  if by_key { tab.press("n") } else { tab.click("Next stop") }
}

test "a double tap on Next stop moves on by one stop, as one step of Undo" {
  by_key = each(false, true)
  tab = open_on(day_of([]))
  expect tab.is_disabled("Undo")
  click_times(tab, "Rider on", 10)
  press_next_stop(tab, by_key)
  wait(120ms)
  press_next_stop(tab, by_key)
  expect counter_shown(tab).stop == "Castle"
  tab.click("Undo")
  expect counter_shown(tab)
    is Reading { stop: "Quay", offs: "0", ons: "10", left: "0", aboard: "14", .. }
  tab.click("Redo")
  click_times(tab, "Left at the curb", 6)
  expect tab.texts(css(".headline"))
    == ["An extra bus would help most from Castle, picking up 6 of the 6 left behind."]
}

test "Next stop moves on again after half a second, or after a tap" {
  by_key = each(false, true)
  tab = open_on(day_of([]))
  press_next_stop(tab, by_key)
  if each(false, true) {
    wait(600ms)
  } else {
    wait(100ms)
    tab.click("Rider on")
    wait(100ms)
  }

  press_next_stop(tab, by_key)
  expect counter_shown(tab).stop == "Zoo"
}

type Press = button | key | tap | undo | other_tab | unheard_tab | tick | download

test "however presses are timed, Next stop ignores just those that repeat a move of its own" {
  set_time_limit(120s)
  var rng = random.new(each(1, 2, 3))
  (tab, other) = (open_on(day_of([])), open_tab("/"))
  presses = Press.all[..] + List.filled(4, Press.button) + List.filled(4, Press.key)
  gaps = [0ms, 0ms, 120ms, 120ms, 250ms, 480ms, 520ms]

  // How long it is since Next stop moved the counter, if the day hasn't changed since.
  var since_move: Duration? = none, position = 0, earlier = List<Int>()
  for turn in 0..60 {
    (gap, press) = (gaps[rng.below(gaps.size)], presses[rng.below(presses.size)])
    wait(gap)
    since_move = since_move.map(time => time + gap)
    match press {
      :button | :key => {
        press_next_stop(tab, press == :key)
        if not (since_move is some(time) and time < 500ms) {
          earlier.push(position)
          (since_move, position) = (0ms, position + 1)
        }
      }
      :tap => {
        tab.press("i")
        earlier.push(position)
        since_move = none
      }
      :undo => {
        tab.press("ctrl+z")
        if earlier.pop() is some(restored) { (since_move, position) = (none, restored) }
      }
      :other_tab => {
        other.press("o")
        (since_move, earlier) = (none, [])
      }
      :unheard_tab => {
        changed = day_of(List.filled(position, Visit {}), Route { ..town, seats: Seats(turn + 21) })
        tab.store(:unsent, "day", json.encode(changed), is_heard: false)
        (since_move, earlier) = (none, [])
      }
      :tick => tab.click("Include today")
      :download => tab.click("Download")
    }

    expect counter_shown(tab).whereabouts == "Lap {position / 3 + 1} · Stop {position % 3 + 1} of 3"
  }
}

test "saving the same count again isn't a step to undo" {
  tab = open_on(worked_day())
  make_head_count(tab, 11)
  expect tab.is_disabled("Undo")
}

test "Undo goes back 200 steps" {
  set_time_limit(120s)
  tab = open_on(day_of([]))
  for _ in 0..201 { tab.press("i") }
  for _ in 0..201 { tab.press("ctrl+z") }
  expect counter_shown(tab) is Reading { offs: "0", ons: "1", left: "0", aboard: "5", .. }
  expect tab.is_disabled("Undo")
}

test "a reload in the middle of a stop loses nothing" {
  tab = open_on(worked_day())
  click_times(tab, "Rider on", 2)
  tab.reload()
  expect counter_shown(tab) is Reading {
    whereabouts: "Lap 3 · Stop 2 of 3",
    offs: "0",
    ons: "2",
    left: "0",
    aboard: "13",
    ..,
  }
}

test "two tabs add to the same tally, and Undo never erases the other's taps" {
  first = open_on(day_of([]))
  second = open_tab("/")
  first.click("Rider on")
  second.click("Rider on")
  expect counter_shown(first) is Reading { offs: "0", ons: "2", left: "0", aboard: "6", .. }
  expect first.is_disabled("Undo")
  second.click("Undo")
  expect counter_shown(first) is Reading { offs: "0", ons: "1", left: "0", aboard: "5", .. }
}

test "a rider is counted by each thumb, when both are down at once" {
  tab = open_on(day_of([]))
  tab.finger_down("Rider on", 20.0, 20.0, finger: 1)
  tab.finger_down("Rider off", 20.0, 20.0, finger: 2)
  tab.finger_up(finger: 1)
  tab.finger_up(finger: 2)
  expect counter_shown(tab) is Reading { offs: "1", ons: "1", left: "0", aboard: "4", .. }
}

// Puts a thumb on each of these, and lifts them in this order.
fn press_together(tab: BrowserTab, targets: [Str], lands_first: Int) {
  for at in [lands_first, 1 - lands_first] {
    tab.finger_down(targets[at], 10.0, 10.0, finger: at + 1)
  }

  for finger in [1, 2] { tab.finger_up(finger: finger) }
}

test "Next stop and a tally that are pressed together act in the order that the thumbs lift" {
  set_time_limit(120s)
  tab = open_on(day_of([]))
  (targets, at_quay, at_castle) =
    each((["Rider on", "Next stop"], "1", "0"), (["Next stop", "Rider on"], "0", "1"))
  press_together(tab, targets, lands_first: each(0, 1))
  expect counter_shown(tab) is Reading { stop: "Castle", offs: "0", left: "0", aboard: "5", .. }
  expect counter_shown(tab).ons == at_castle
  expect tab.texts(css(".lap-table tbody td:nth-child(3)")) == [at_quay, at_castle]
}

test "so do Undo and a tally" {
  set_time_limit(120s)
  tab = open_on(day_of([]))
  click_times(tab, "Rider on", 3)
  press_together(tab, ["Rider on", "Undo"], lands_first: each(0, 1))
  expect counter_shown(tab).ons == "3"
  tab.click("Redo")
  expect counter_shown(tab).ons == "4"
}

test "two thumbs on Next stop move on once, and Head count does nothing beside another thumb" {
  set_time_limit(120s)
  tab = open_on(day_of([]))
  press_together(tab, ["Next stop", "Next stop"], lands_first: 0)
  expect counter_shown(tab).stop == "Castle"
  press_together(tab, each(["Rider on", "Head count"], ["Head count", "Rider on"]), lands_first: 0)
  expect counter_shown(tab) is Reading { stop: "Castle", ons: "1", .. }
  expect tab.count(css("dialog")) == 0
}

// Where a finger can land, and what it does to which of the three tallies.
table Spot  | selector: Str                 | tally: Size | change: Int {
  off       | ".pad-offs .add"              | 0           | 1
  on        | ".pad-ons .add"               | 1           | 1
  curb      | ".pad-left_behind .add"       | 2           | 1
  less_off  | ".pad-offs .take-back"        | 0           | -1
  less_on   | ".pad-ons .take-back"         | 1           | -1
  less_curb | ".pad-left_behind .take-back" | 2           | -1
  stop_name | ".blind h2"                   | 0           | 0
  title     | "h1"                          | 0           | 0
}

test "however fingers overlap, each that's lifted from a tally's button counts just once" {
  set_time_limit(120s)
  var rng = random.new(each(1, 2, 3))
  var busy = day_of([])
  for tally in Tally.all { busy.tap(tally, 50) }
  tab = open_on(busy)
  var tallies: List<Int> = [50, 50, 50], fingers: List<Spot?> = [none, none, none]
  for _ in 0..60 {
    finger = rng.below(fingers.size)
    spot = Spot.all[rng.below(Spot.all.size)]
    if fingers[finger].take() is some(pressed) {
      tab.finger_up(finger: finger + 1)
      tallies[pressed.tally] += pressed.change
    } else if fingers.all(it => it is none) and rng.below(2) == 0 {
      if rng.below(2) == 0 { tab.tap(css(spot.selector)) } else { tab.click(css(spot.selector)) }
      tallies[spot.tally] += spot.change
    } else {
      tab.finger_down(css(spot.selector), 10.0 + 10.0 * F64(finger), 10.0, finger: finger + 1)
      fingers[finger] = spot
    }

    expect tab.texts(css(".pad b")) == tallies.map(count => "{count}")
  }
}

table Thumbed | selector: Str {
  on          | ".pad-ons .add"
  less_on     | ".pad-ons .take-back"
  next_stop   | ".counter .next"
  undo        | ".counter header button:nth-of-type(1)"
  redo        | ".counter header button:nth-of-type(2)"
}

// Where the bus is and how many have been tapped on there, with the steps before and after that.
data Steps {
  now: (Int, Int) = (0, 0),
  earlier: List<(Int, Int)> = [],
  undone: List<(Int, Int)> = [],
}

fn Steps.press(edit self, button: Thumbed) {
  (position, ons) = copy @now
  match button {
    :on => @go_to((position, ons + 1))
    :less_on => if ons > 0 { @go_to((position, ons - 1)) }
    :next_stop => @go_to((position + 1, 0))
    :undo => if @earlier.pop() is some(step) { @undone.push(replace(edit @now, step)) }
    :redo => if @undone.pop() is some(step) { @earlier.push(replace(edit @now, step)) }
  }
}

fn Steps.go_to(edit self, next: (Int, Int)) {
  @earlier.push(replace(edit @now, next))
  @undone.clear()
}

test "however thumbs overlap, Next stop, Undo and Redo act once each, as they're lifted" {
  set_time_limit(120s)
  var rng = random.new(each(1, 2, 3))
  tab = open_on(day_of([]))
  buttons = Thumbed.all[..] + [:on, :undo, :undo, :redo]
  var steps = Steps {}, thumbs: List<Thumbed?> = [none, none]
  for _ in 0..80 {
    (thumb, button) = (rng.below(thumbs.size), buttons[rng.below(buttons.size)])
    if thumbs[thumb].take() is some(pressed) {
      if pressed == :next_stop { wait(500ms) }
      tab.finger_up(finger: thumb + 1)
      steps.press(pressed)
    } else {
      // A button that's out of use lets a touch through, so this goes by where it is.
      (spot, frame) = (tab.bounding_box(css(button.selector)), tab.bounding_box(css(".counter")))
      (x, y) = (spot.x - frame.x + 8.0 + 10.0 * F64(thumb), spot.y - frame.y + 10.0)
      tab.finger_down(css(".counter"), x, y, finger: thumb + 1)
      thumbs[thumb] = button
    }

    (position, ons) = steps.now
    expect tab.texts(css(".whereabouts, #tally-ons"))
      == ["Lap {position / 3 + 1} · Stop {position % 3 + 1} of 3", "{ons}"]
  }
}

test "a scroll, a pinch or an interrupted touch counts nobody" {
  set_time_limit(120s)
  tab = open_on(day_of([]))
  tab.resize(390, 800)
  gesture = each("scroll", "pinch", "interruption")
  tab.finger_down("Rider on", 20.0, 80.0, finger: 1)
  if gesture != "scroll" { tab.finger_down("Rider off", 120.0, 80.0, finger: 2) }
  if gesture == "interruption" {
    tab.cancel_touch()
  } else {
    tab.finger_move("Rider on", 100.0, -40.0, finger: 1)
    tab.finger_up(finger: 1)
    if gesture == "pinch" { tab.finger_up(finger: 2) }
  }

  expect counter_shown(tab) is Reading { offs: "0", ons: "0", left: "0", aboard: "4", .. }
}

test "nor does one move the counter, undo or redo" {
  set_time_limit(240s)
  tab = open_on(day_of([]))
  tab.resize(390, 800)
  for key in ["i", "i", "ctrl+z"] { tab.press(key) }
  (button, gesture) = (each("Next stop", "Undo", "Redo"), each("scroll", "pinch", "interruption"))
  tab.finger_down(button, 10.0, 10.0, finger: 1)
  if gesture != "scroll" { tab.finger_down("Rider off", 20.0, 80.0, finger: 2) }
  if gesture == "interruption" {
    tab.cancel_touch()
  } else {
    tab.finger_move(button, 10.0, if button == "Next stop" { 130.0 } else { -55.0 }, finger: 1)
    tab.finger_up(finger: 1)
    if gesture == "pinch" { tab.finger_up(finger: 2) }
  }

  expect counter_shown(tab)
    is Reading { stop: "Quay", offs: "0", ons: "1", left: "0", aboard: "5", .. }
}
