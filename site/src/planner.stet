// The extra bus that the guide has in mind, and the advice that follows from it.
import json { Json }
import ./advice { Reach }
import ./day { Day, DayId }
import ./keeping
import ./plan { Spare }
import ./pool
import ./route { Seats }
import ./saved
import ./shown
import ./tick { Choice, tick_for }
import ./today

pub data Budget { spare: Spare = 3 }
pub Budget is Json

pub live bus = saved.assumptions.value.bus_for(today.day.route)

// A kept day may have had fewer stops than today, or a bus with other seats.
pub live shown_bus = saved.assumptions.value.bus_for(shown.day.route)
pub live demand = advice.demand_by_stop(shown.day, @shown_bus)
pub live best = advice.advise(shown.day, @shown_bus)

// None of these changes at a tap, so the kept days aren't gone through again.
live todays_stops = today.day.route.stops

pub live ticks = Map.of(
  keeping.days,
  record => (
    record.id,
    tick_for(record.day.route.stops, @todays_stops, saved.choices.value.by_day.get(record.id)),
  ),
)

live ticked_kept_days =
  keeping.days.filter(record => @ticks.get(record.id) == :ticked).map(record => record.day)

live kept_calls = pool.pooled(@ticked_kept_days, @bus)

pub live spare = saved.budget.spare
live todays_choice = saved.choices.value.by_day.get(try today.id)
pub live is_today_ticked = @todays_choice != :unticked
pub live ticked_count = @ticked_kept_days.size + if @is_today_ticked { 1 } else { 0 }

live calls = if @is_today_ticked {
  pool.with_day(@kept_calls, today.day, @bus)
} else {
  @kept_calls
}

pub live booking = plan.plan_for(@calls, @todays_stops.size, @bus.reach, @spare)

// Oldest first.
pub fn ticked_days() -> List<Day> {
  if @is_today_ticked { @ticked_kept_days + [today.day] } else { @ticked_kept_days }
}

pub fn set_reach(stops: Int) {
  reach = Reach.of(stops) else return
  saved.assumptions.change(it => it.reach = reach)
}

pub fn set_seats(count: Int) {
  seats = Seats.of(count) else return
  saved.assumptions.change(it => it.seats = seats)
}

pub fn set_spare(runs: Int) {
  saved.set_budget(Budget { spare: Spare.of(runs) else return })
}

pub fn choose(id: DayId, is_ticked: Bool) {
  choice: Choice = if is_ticked { :ticked(@todays_stops) } else { :unticked }
  saved.choices.change(it => it.by_day[id] = copy choice)
}

pub fn choose_today(is_ticked: Bool) { choose(today.id else today.identify(), is_ticked) }
