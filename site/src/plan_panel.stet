// The runs that are worth booking, going by the ticked days.
import icons { Icon }
import locale
import extra/data_table
import ./downloads
import ./extra_bus { Settings }
import ./paging { one_page }
import ./plan { Plan, Run, max_spare }
import ./planner
import ./pool { Span }
import ./shelf
import ./shown
import ./today
import ./words

pub view PlanPanel() {
  <section class="panel" id="plan" aria-labelledby="plan-title">
    <hgroup>
      <h2 id="plan-title">"The plan, day after day"</h2>
      <p class="muted">"The runs to book, going by the ticked days, lined up by lap and stop."</p>
    </hgroup>
    <div class="halves">
      <div class="controls">
        <label>
          <span>"We can spare " <b>{planner.spare.with_noun("run", "runs")}</b> " a day"</span>
          <input
            type="range"
            aria-label="Runs a day that we can spare"
            min="1"
            max={max_spare}
            value={Int(planner.spare)}
            on.input={planner.set_spare(value)}
          />
        </label>
        // Today's own advice has these whenever it's on the page.
        if not shown.is_today or planner.best is none { <Settings/> }
        <label>
          <input
            type="checkbox"
            checked={planner.is_today_ticked}
            on.change={planner.choose_today(checked)}
          />
          "Include today"
        </label>
      </div>
      <div class="result">
        if not shelf.has_loaded {
          <p class="muted">"Reading the kept days…"</p>
        } else if planner.ticked_count == 0 {
          <p class="muted">"No day is ticked. Tick today, or a kept day below."</p>
        } else if planner.booking is some(booking) {
          <Booking booking={booking}/>
        } else {
          <p class="muted">
            "Nobody was left behind on the {words.days(planner.ticked_count)} ticked, so there are no runs to book."
          </p>
        }
        <button disabled={planner.ticked_count == 0} on.click={await downloads.offer_ticked_days()}>
          <Icon name={icons.download}/>
          "Download the ticked days"
        </button>
      </div>
    </div>
  </section>
}

const columns: List<data_table.Column> = [
  data_table.column("place", "Join at", has_data: false),
  data_table.column("pickups", "Picks up", numeric: true, has_data: false),
]

view Booking(booking: Plan) {
  live table = data_table.table(booking.runs, run => "{run.position}", columns, one_page)

  <p class="plan-total">
    "{booking.runs.size.with_noun("run", "runs")} a day would have picked up "
    <b>"{booking.pickups.with_commas()} of the {booking.left_behind.with_commas()}"</b>
    " left behind on {words.days(planner.ticked_count)}."
  </p>
  <data_table.Table table={@table} label="The runs to book" cards={false} class="compact-table">
    view cell(run, field) { <Cell run={run} field={field}/> }
  </data_table.Table>
  <p class="every-lap">
    "To join on every lap instead, the best stop is "
    <b>{today.label_at(booking.stop).text()}</b>
    ", picking up "
    <b>{booking.stop_pickups.with_commas()}</b>
    "."
  </p>
}

view Cell(run: Run, field: Str) {
  <div class="run-cell">
    if field == "place" {
      <b class="run-place">
        "{today.label_at(run.position).text()} on lap {today.day.route.lap_at(run.position)}"
      </b>
      if run.call.departures is some(span) { <Departures span={span}/> }
    } else {
      <b class="run-pickups">{run.call.pickups.with_commas()}</b>
      <small>"on {run.call.days_helped} of the {words.days(planner.ticked_count)}"</small>
    }
  </div>
}

view Departures(span: Span) {
  (from, to) = (locale.time(span.earliest), locale.time(span.latest))

  <small>
    if from == to { "at " } else { "between " <span class="time">{from}</span> " and " }
    <span class="time">{to}</span>
  </small>
}
