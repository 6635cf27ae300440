import random
import test_tabs { css, open_tab }
import ./helpers { counted_lap, counter_shown, day_of, kept_totals, open_on, start_new_day }

with test_tabs

type Step = tap | take_back | new_day | new_day_when_full | undo | redo | delete | tick | reload

// How many were tapped on today, and on each kept day, newest first.
data Ledger { today: Int = 0, kept: List<Int> = [] }

test "whatever two tabs do, no day is lost, doubled or altered" {
  set_time_limit(240s)
  var rng = random.new(each(1, 2, 3, 4))
  tabs = [open_on(day_of([])), open_tab("/")]
  steps =
    Step.all[..] + [:tap, :tap, :tap, :new_day, :new_day, :undo, :undo, :undo, :undo, :redo, :redo]
  var ledger = Ledger {}, earlier = List<Ledger>(), undone = List<Ledger>()
  for turn in 0..80 {
    tab = tabs[turn / 20 % 2]
    before = copy ledger

    // A tab begins its turn with a tap, which starts the other's Undo afresh.
    if turn % 20 == 0 { (earlier, undone) = ([], []) }
    step = if turn % 20 == 0 { Step.tap } else { steps[rng.below(steps.size)] }
    match step {
      :tap => {
        tab.press("i")
        ledger.today += 1
      }
      :take_back => if ledger.today > 0 {
        tab.click("Take back one: Rider on")
        ledger.today -= 1
      }
      :new_day => {
        start_new_day(tab)
        if ledger.today > 0 { ledger = Ledger { kept: [ledger.today] + ledger.kept } }
      }
      :new_day_when_full => if ledger.today > 0 {
        tab.set_storage_full(true)
        start_new_day(tab)
        tab.click("Cancel")
        tab.set_storage_full(false)
      }
      :undo => {
        tab.press("ctrl+z")
        if earlier.pop() is some(restored) { undone.push(replace(edit ledger, restored)) }
      }
      :redo => {
        tab.press("ctrl+shift+z")
        if undone.pop() is some(restored) { earlier.push(replace(edit ledger, restored)) }
      }
      :delete => if not ledger.kept.is_empty() {
        row = rng.below(ledger.kept.size)
        tab.click(css("#kept tbody tr:nth-child({row + 1}) .delete"))
        tab.click("Delete day")
        _ = ledger.kept.remove(row)
        (earlier, undone) = ([], [])
      }
      :tick => tab.click("Include today")
      :reload => {
        tab.reload()
        (earlier, undone) = ([], [])
      }
    }

    if step is :new_day or (step is :tap | :take_back and ledger != before) {
      earlier.push(before)
      undone.clear()
    }

    for shown in tabs {
      expect counter_shown(shown).ons == "{ledger.today}"
      expect kept_totals(shown) == ledger.kept.map(riders => "{riders} 0")
    }
  }
}

test "two tabs that both have New day open keep the day once" {
  tabs = [open_on(counted_lap()), open_tab("/")]
  for button in ["New day", "Start counting"] {
    for tab in tabs { tab.click(button) }
  }

  for tab in tabs { expect kept_totals(tab) == ["14 0"] }
}

test "with no signal, a day is kept, planned from and opened" {
  tab = open_on(counted_lap())
  tab.set_network(:offline)
  tab.click("Left at the curb")
  start_new_day(tab)
  tab.reload()
  tab.click("Open Jan 8, 2027, 9:00 AM")
  expect tab.texts(css(".plan-total b")) == ["1 of the 1"] and tab.is_visible("Back to today")
}
