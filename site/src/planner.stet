// The extra bus that the guide has in mind, and the advice that follows from it.
import browser
import json { Json }
import storage
import ./advice { Assumptions, Reach }
import ./day { DayId }
import ./plan { Spare }
import ./pool
import ./route { Seats }
import ./saving { saver }
import ./shown
import ./spreadsheet
import ./state
import ./tick { Choice, Choices, tick_for }

data Budget { spare: Spare = 3 }
Budget is Json

live assumptions = storage.slot("extra-bus", Assumptions {})
live budget = storage.slot("plan", Budget {})
live choices = storage.slot("ticks", Choices {})
live assumptions_saver = saver(@assumptions, :local, "extra-bus")
live choices_saver = saver(@choices, :local, "ticks")

pub live bus = @assumptions.value.bus_for(state.today.route)

// A kept day may have had fewer stops than today, or a bus with other seats.
pub live shown_bus = @assumptions.value.bus_for(shown.day.route)
pub live demand = advice.demand_by_stop(shown.day, @shown_bus)
pub live best = advice.advise(shown.day, @shown_bus)

// None of these changes at a tap, so the kept days aren't gone through again.
live todays_stops = state.today.route.stops

pub live ticks = Map.of(
  state.kept_days,
  record => (
    record.id,
    tick_for(record.day.route.stops, @todays_stops, @choices.value.by_day.get(record.id)),
  ),
)

live ticked_kept_days =
  state.kept_days.filter(record => @ticks.get(record.id) == :ticked).map(record => record.day)

live kept_calls = pool.pooled(@ticked_kept_days, @bus)

pub live spare = @budget.value.spare
live todays_choice = @choices.value.by_day.get(try state.today_id)
pub live is_today_ticked = @todays_choice != :unticked
pub live ticked_count = @ticked_kept_days.size + if @is_today_ticked { 1 } else { 0 }

live calls = if @is_today_ticked {
  pool.with_day(@kept_calls, state.today, @bus)
} else {
  @kept_calls
}

pub live booking = plan.plan_for(@calls, @todays_stops.size, @bus.reach, @spare)

pub fn set_reach(stops: Int) {
  reach = Reach.of(stops) else return
  @assumptions_saver.change(it => it.reach = reach)
}

pub fn set_seats(count: Int) {
  seats = Seats.of(count) else return
  @assumptions_saver.change(it => it.seats = seats)
}

pub fn set_spare(runs: Int) { @budget.set(Budget { spare: Spare.of(runs) else return }) }

pub fn choose(id: DayId, is_ticked: Bool) {
  choice: Choice = if is_ticked { :ticked(@todays_stops) } else { :unticked }
  @choices_saver.change(it => it.by_day[id] = copy choice)
}

pub fn choose_today(is_ticked: Bool) {
  choose(state.today_id else state.identify_today(), is_ticked)
}

pub fn download() {
  await state.catch_up_on_every_day()
  @choices_saver.catch_up()
  days = if @is_today_ticked { @ticked_kept_days + [state.today] } else { @ticked_kept_days }
  Files.download(File([spreadsheet.days_to_csv(days)], "bus-counts-ticked-days.csv"))
}
