// The day and the lap that the charts, the tables and a day's own advice show. That's today, unless
// a kept day has been opened. The rest of the page is always of today.
import ./day { Day, DayId }
import ./keeping
import ./label { Label, labels }
import ./pick { Pick }
import ./report
import ./today

// This is none while the page follows the lap that the bus is on.
var picked: Pick? = none

// The kept day that's shown in place of today, and which of its laps.
var opened_id: DayId? = none
var opened_lap = 1

pub live kept_day: Day? = keeping.days.first_where(record => record.id == @opened_id)?.day
pub live is_today = @kept_day is none
pub live day = @kept_day else today.day
pub live entries = if @is_today { today.entries } else { report.entries(@day) }
pub live laps = report.laps(@day)
live wanted_lap = if @is_today { @picked?.number else @laps.size } else { @opened_lap }
pub live lap = @laps[min(@wanted_lap, @laps.size) - 1]
live stop_labels = if @is_today { today.stop_labels } else { labels(@day.route) }

// A day that has left the list doesn't open again by itself if it comes back.
task close_unlisted_day {
  run while @opened_id is not none and @is_today

  back_to_today()
}

pub fn label_at(position: Size) -> Label { @stop_labels[@day.route.stop_at(position)] }

pub fn pick_lap(number: Int) {
  if @is_today { @picked = Pick.of(today.day, number) } else { @opened_lap = number }
}

// The chart follows the bus again once the picked lap has gone, or has become the latest.
pub fn drop_lost_pick() {
  if @picked is some(picked) and not picked.is_in(today.day) { @picked = none }
}

pub fn open_day(id: DayId) {
  @opened_id = id
  @opened_lap = 1
}

pub fn back_to_today() { @opened_id = none }
