// Whatever the guide or another tab does, today has just the taps and counts that were made.
import json
import random
import test_tabs { BrowserTab, css, open_tab, wait }
import ./helpers {
  at_minute, counter_shown, day_of, flip_box, make_head_count, open_on, pick_lap, pull_away,
  save_count, start_new_day, town, worked_day,
}
import ./visit { Visit }

with test_tabs

type Few = Int where 0 <= it <= 9

table Button | label: Str         | key: Str {
  off        | "Rider off"        | "o"
  on         | "Rider on"         | "i"
  curb       | "Left at the curb" | "l"
}

type Step =
  | press(Button)
  | press_key(Button)
  | take_back(Button)
  | next_stop
  | count_now(riders: Few)
  | count_after(stop: Few, riders: Few)
  | remove_count(stop: Few)
  | cancel_count(riders: Few)
  | rename_route
  | flip_box
  | set_extra_bus(seats: Few)
  | new_day
  | undo
  | redo
  | reload
  | press_in_other_tab(Button)

// The guide's paper tally sheet. Its last row is the stop that the bus is at.
data Row { taps: List<Int> = [0, 0, 0], count: Int? = none }
data Sheet { route: Text, opening: Int, rows: List<Row>, is_ticked: Bool = false }

fn worked_sheet() -> Sheet {
  Sheet {
    route: "Town",
    opening: 4,
    rows: [
      Row { taps: [0, 10, 0] }, Row { taps: [1, 4, 3] }, Row { taps: [5, 0, 0], count: 16 },
      Row { taps: [2, 6, 2] }, Row { taps: [1, 1, 7] }, Row { taps: [10, 2, 0] },
      Row { taps: [1, 3, 0], count: 11 }, Row {},
    ],
  }
}

fn open_count_after(tab: BrowserTab, position: Int) {
  pick_lap(tab, position / 3 + 1)
  tab.click(css(".lap-table tbody tr:nth-child({position % 3 + 1}) .count"))
}

// Takes a step that the guide could undo, both on the page and on the sheet.
fn take_step(tab: BrowserTab, edit sheet: Sheet, step: Step) {
  here = sheet.rows.size - 1
  match step {
    :press(button) | :press_in_other_tab(button) => {
      tab.click(button.label)
      sheet.rows[here].taps[Int(button)] += 1
    }
    :press_key(button) => {
      tab.press(button.key)
      sheet.rows[here].taps[Int(button)] += 1
    }
    :take_back(button) => if sheet.rows[here].taps[Int(button)] > 0 {
      tab.click("Take back one: {button.label}")
      sheet.rows[here].taps[Int(button)] -= 1
    }
    :next_stop => {
      pull_away(tab)
      sheet.rows.push(Row {})
    }
    :count_now(riders) => {
      make_head_count(tab, riders)
      if sheet.rows[here].taps.sum() > 0 { sheet.rows.push(Row {}) }
      made = sheet.rows.size - 1
      if made == 0 { sheet.opening = riders } else { sheet.rows[made - 1].count = riders }
    }
    :count_after(stop, riders) => if stop < here {
      open_count_after(tab, stop)
      save_count(tab, riders)
      sheet.rows[stop].count = riders
    }
    :remove_count(skip) => {
      counted = List.filled_by(here, at => at).filter(at => sheet.rows[at].count is not none)
      if counted.is_empty() { return }
      open_count_after(tab, counted[skip % counted.size])
      tab.click("Remove")
      tab.click("Remove count")
      sheet.rows[counted[skip % counted.size]].count = none
    }
    :cancel_count(riders) => {
      tab.click("Head count")
      tab.type("Riders aboard", "{riders}")
      tab.click("Cancel")
    }
    :rename_route => {
      sheet.route.add("!")
      tab.click("Route")
      tab.type("Route name", sheet.route)
      tab.click("Save route")
    }
    :flip_box => {
      flip_box(tab)
      sheet.is_ticked = not sheet.is_ticked
    }
    :set_extra_bus(seats) => if tab.is_visible("Its seats") {
      tab.type("Its seats", "{seats + 1}")
      tab.press("enter")
      tab.focus("Download")
    }
    :new_day => {
      start_new_day(tab)
      sheet = Sheet { ..sheet, opening: 0, rows: [Row {}] }
    }
    :undo | :redo | :reload => {}
  }
}

// Every lap's table has the sheet's taps and counts, and loads that follow from them.
fn expect_shown(tab: BrowserTab, sheet: Sheet) {
  var cells = List<Text>()
  for position in 0..sheet.rows.size by 3 {
    pick_lap(tab, position / 3 + 1)
    cells.append(tab.texts(css(".lap-table td:not(:has(.stop-name))")))
  }

  expect tab.texts(css("h1")) == [sheet.route] and cells.size == 6 * sheet.rows.size
  var load = sheet.opening
  for at, row in sheet.rows {
    [off, on, fix, shown_load, curb, count] = cells[6 * at..6 * at + 6] else panic("it has six")
    expect [off, on, curb] == row.taps.map(taps => "{taps}")
    expect count == (row.count.map(riders => "{riders}") else "")
    load += row.taps[1] - row.taps[0] + (fix.replace("−", "-").to_int() else panic("it's a number"))
    is_full_stop = sheet.is_ticked and at < sheet.rows.size - 1 and row.taps[2] > 0
    expect load >= 0 and load == (row.count else if is_full_stop { 20 } else { load })
    expect shown_load == if is_full_stop and load >= 20 { "Full {load}" } else { "{load}" }
  }

  expect counter_shown(tab).aboard == "{load}"
}

fn play(steps: [Step]) {
  tab = open_on(worked_day())
  var sheet = worked_sheet(), earlier = List<Sheet>(), undone = List<Sheet>()
  var will_ask = false
  for step in steps {
    before = copy sheet
    match step {
      :undo => if earlier.pop() is some(restored) {
        tab.click("Undo")
        undone.push(replace(edit sheet, restored))
      }
      :redo => if undone.pop() is some(restored) {
        tab.click("Redo")
        earlier.push(replace(edit sheet, restored))
      }
      :reload => {
        tab.reload()
        (earlier, undone) = ([], [])
      }
      :press_in_other_tab(_) => {
        other = open_tab("/")
        take_step(other, edit sheet, step)
        other.close()
        (earlier, undone) = ([], [])
      }
      else => {
        take_step(tab, edit sheet, step)
        if step is :next_stop and will_ask {
          wait(1s)
          tab.click("Leave with no taps")
        }

        if sheet != before {
          earlier.push(before)
          undone.clear()
        }
      }
    }

    if sheet != before or step is :reload {
      will_ask = step is :count_now(_) and sheet.rows.size > before.rows.size
    }

    expect_shown(tab, sheet)
    expect tab.is_disabled("Undo") == earlier.is_empty()
    expect tab.is_disabled("Redo") == undone.is_empty()
  }
}

// A step takes a good part of a second, so a few shuffles of every kind stand in for generated
// lists.
test "whatever the guide does, the tables show just the taps and counts that were made" {
  set_time_limit(120s)
  var rng = random.new(each(1, 2, 3, 4))
  var steps: List<Step> = [
    :next_stop, :rename_route, :flip_box, :new_day, :reload, :undo, :undo, :undo, :redo, :redo,
  ]
  for button in Button.all {
    (a, b) = (Few(rng.below(10)), Few(rng.below(10)))
    steps.extend([
      :press(button),
      :press_key(button),
      :take_back(button),
      :count_now(a),
      :count_after(a, b),
    ])
  }

  few = Few(rng.below(10))
  steps.extend([
    :remove_count(few),
    :cancel_count(few),
    :set_extra_bus(few),
    :press_in_other_tab(:on),
  ])
  rng.shuffle(edit steps)
  play(steps)
}

test "every kind of step can be undone and done again" {
  set_time_limit(120s)
  steps: List<Step> = [
    :press(:on), :press_key(:off), :press(:curb), :take_back(:on), :count_now(3), :next_stop,
    :count_after(4, 0), :remove_count(0), :cancel_count(7), :rename_route, :flip_box,
    :set_extra_bus(2), :new_day, :count_now(5),
  ]

  play(steps + List.filled(12, Step.undo) + List.filled(12, Step.redo) + [:reload])
}

// These are what another tab might turn a day into.
fn other_days(seen: Day) -> List<Day> {
  var tapped = copy seen, moved_on = copy seen
  tapped.tap(:ons, 1)
  moved_on.depart(at_minute(0))
  [tapped, moved_on, day_of(List.filled(9, Visit { ons: 2, head_count: 5 }), town)]
}

table Form | opener: Str  | saver: Str       | has_begun: Bool {
  opening  | "Head count" | "Save count"     | false
  count    | "Head count" | "Save count"     | true
  removal  | "Head count" | "Remove count"   | true
  stops    | "Route"      | "Save route"     | false
  names    | "Route"      | "Save route"     | true
  day      | "New day"    | "Start counting" | false
}

test "no form changes a day that its tab hasn't shown" {
  form = each(Form.all)
  seen = if form.has_begun { worked_day() } else { day_of([]) }
  newest = other_days(seen)[each(0..3)]
  tab = open_on(seen)
  tab.click(form.opener)
  tab.type(if form.opener == "Head count" { "Riders aboard" } else { "Stop 1" }, "7")
  if form == :removal { tab.click("Remove") }
  tab.store(:unsent, "day", json.encode(newest), is_heard: false)
  tab.click(form.saver)
  expect tab.stored(:unsent, "day") == json.encode(newest)
  expect tab.count(css("dialog")) == (if form == :day { 1 } else { 0 })

  // A route that's been typed isn't thrown away, and the form now says that there's a day to keep.
  if form == :day {
    expect tab.has_text(css("dialog"), "will be kept")
    tab.click(form.saver)
    expect counter_shown(tab).stop == "7"
    tab.click("Undo")
  }

  expect counter_shown(tab).aboard == "{report.entries(newest)[newest.position()].load}"
}

// What's saved and downloaded when this tab presses a button after another tab's write.
fn outcome(button: Str, newest: Day, is_heard: Bool) -> (Text?, List<Text>) {
  tab = open_tab("/", browser: "{is_heard}")
  tab.store(:unsent, "day", json.encode(worked_day()))
  for step in ["Rider off", "Rider off", "Undo"] { tab.click(step) }
  tab.store(:unsent, "day", json.encode(newest), is_heard: is_heard)
  if tab.is_enabled(button) { tab.click(button) }
  (tab.stored(:unsent, "day"), tab.downloads().map(file => file.text()))
}

test "every other button does the same whether or not its tab has heard of another's change" {
  button = each("Rider on", "Take back one: Rider off", "Next stop", "Undo", "Redo", "Download")
  newest = other_days(worked_day())[each(0..3)]
  expect outcome(button, newest, false) == outcome(button, newest, true)
}
