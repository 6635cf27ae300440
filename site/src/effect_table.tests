import random
import test_tabs { BrowserTab, css }
import ./helpers {
  changes_shown, click_times, day_of, full_town, lap_figures, open_on, pick_lap, town,
}
import ./visit { Riders, Visit }

with test_tabs

type Kind = late | now | removal | opening

// The Fix and the Load of every stop so far, as the laps' tables have them.
fn all_figures(tab: BrowserTab) -> List<(Text, Text)> {
  var all = List<(Text, Text)>()
  for lap in 1..=tab.count(css("[role=tab]")) {
    [fixes, loads] = lap_figures(tab, lap).map(line => line.words().list().map(word => Text(word)))
      else panic("it has both")
    for at, fix in fixes { all.push((fix, loads[at])) }
  }

  all
}

fn wording(before: Str, after: Str) -> Text {
  if before == after { "still {before}" } else { "{before} → {after}" }
}

test "any count's preview has just the figures that saving it changes in the tables" {
  set_time_limit(120s)
  kind = each(Kind.all)
  (seed, is_ticked) = each((1, false), (2, false), (3, false), (4, true), (5, true))
  var rng = random.new(seed + 10 * Int(kind))

  // The counts are small beside the taps, so that the bus often runs empty.
  chosen = rng.below(7)
  var visits = List<Visit>()
  for at in 0..7 {
    var visit = Visit { ons: Riders(rng.below(6)), offs: Riders(rng.below(9)) }
    if rng.below(3) == 0 or (kind == :removal and at == chosen) {
      visit.head_count = Riders(rng.below(9))
    }

    if is_ticked { visit.left_behind = Riders(rng.below(2)) }
    visits.push(visit)
  }

  tab = open_on(day_of(visits, if is_ticked { full_town } else { town }))
  click_times(tab, "Rider off", 1 + rng.below(3))
  if is_ticked { tab.click("Left at the curb") }
  before = all_figures(tab)
  pick_lap(tab, if kind == :opening { 1 } else { chosen / 3 + 1 })
  tab.click(match kind {
    :late | :removal => css(".lap-table tbody tr:nth-child({chosen % 3 + 1}) .count")
    :now => "Head count"
    :opening => css(".opening .count")
  })

  if kind == :removal { tab.click("Remove") } else { tab.type("Riders aboard", "{rng.below(12)}") }
  shown = changes_shown(tab)
  tab.click(if kind == :removal { "Remove count" } else { "Save count" })

  after = all_figures(tab)
  next_count = if kind == :opening {
    visits.find_where(it => it.head_count is not none or it.left_behind > 0)
  } else {
    none
  }

  var rows = List<Text>()
  for at, (fix, load) in before {
    if after[at] == (fix, load) and at > (next_count else -1) { continue }
    rows.push(
      "{at / 3 + 1} | {town.stops[at % 3]} | {wording(fix, after[at].0)} | {wording(load, after[at].1)}"
    )
  }

  expect shown == if after[..before.size] == before { [] } else { rows }
}
