// The list of kept days, newest first.
import fields
import icons { Icon }
import time { Date, TimeOfDay }
import extra/data_table
import widgets/dialog
import ./day { DayId }
import ./keeping
import ./kept { KeptDay }
import ./planner
import ./report
import ./shelf
import ./shown
import ./today
import ./words

data Row {
  key id: DayId,
  rank: Int,
  date: Date?,
  began: TimeOfDay?,
  route: Text,
  stops: Size,
  boarded: Int,
  left_behind: Int,
}

Row is fields.Fields

fn Row.of(record: KeptDay) -> Row {
  Row {
    id: record.id,
    rank: record.rank,
    date: record.day.date,
    began: record.day.first_departure(),
    route: record.day.route.name,
    stops: record.day.route.stops.size,
    boarded: report.total_boarded(record.day),
    left_behind: report.total_left_behind(record.day),
  }
}

const columns: List<data_table.Column> = [
  data_table.column("tick", "Plan", width: 48, has_data: false),
  data_table.column("day", "Day", has_data: false),
  data_table.column("boarded", "Tapped on", sortable: false),
  data_table.column("left_behind", "Left behind", sortable: false),
  data_table.actions_column("Delete", width: 48),
]

const days_a_page = 10

// Whether the latest deletion wasn't carried out.
var has_failed = false

pub view KeptList() {
  var query = data_table.Query { page_size: days_a_page }
  live rows = keeping.days.map(record => Row.of(record)).reversed()
  live table = data_table.table(@rows, row => row.id, columns, @query, on.query: @query = value)

  <section class="panel" id="kept" aria-labelledby="kept-title">
    <h2 id="kept-title" tabindex="-1">"Kept days"</h2>
    if shelf.is_incomplete {
      <p class="alert warning">"Some kept days can't be read, so they're left out."</p>
    }
    if @has_failed {
      <p class="alert danger" role="alert">
        "Nothing was deleted. Another tab had changed that day, or the browser refused."
      </p>
    }
    if not @rows.is_empty() {
      <data_table.Table table={@table} label="Kept days" cards={false} class="compact-table">
        view cell(row, field) { <Cell row={row} field={field}/> }
      </data_table.Table>
      if @rows.size > days_a_page {
        <data_table.Footer table={@table} label="Pages of kept days"/>
      }
    } else if shelf.has_loaded and not shelf.is_incomplete {
      <p class="muted">"No days are kept yet. New day keeps the one that it ends."</p>
    }
  </section>
}

view Cell(row: Row, field: Str) {
  live tick = planner.ticks.get(row.id)

  match field {
    "tick" => <label class="tick">
      <input
        type="checkbox"
        aria-label="Plan from {words.when(row.date, row.began)}"
        checked={@tick == :ticked}
        disabled={@tick == :barred}
        on.change={planner.choose(row.id, checked)}
      />
    </label>
    "day" => <div class="which">
      <button
        class="link when"
        aria-label="Open {words.when(row.date, row.began)}"
        on.click={open(row.id)}
      >
        <span>
          "{words.day_date(row.date)}, " <span class="time">{words.departure(row.began)}</span>
        </span>
      </button>
      <small class="route-name">{row.route}</small>
      if @tick == :barred {
        <small class="barred">
          "Can't be ticked: it has {words.stops(row.stops)}, and today's route has {today.day.route.stops.size}."
        </small>
      }
    </div>
    "boarded" => <span class="boarded">{row.boarded.with_commas()}</span>
    "left_behind" => <span class="stranded">{row.left_behind.with_commas()}</span>
    else => <button
      class="ghost icon delete"
      aria-label="Delete {words.when(row.date, row.began)}"
      on.click={ask_to_delete(row)}
    >
      <Icon name={icons.trash_2}/>
    </button>
  }
}

fn open(id: DayId) {
  shown.open_day(id)
  Window.focus("shown")
  Window.scroll_to("shown")
}

action ask_to_delete(row: Row) {
  skip if running

  is_sure = await dialog.confirm(
    "Delete this kept day?",
    detail: "{words.when(row.date, row.began)}, {row.route}: {row.boarded} tapped on and {row.left_behind} left behind. This can't be undone.",
    accept: "Delete day",
    is_destructive: true,
  )
  if not is_sure { return }
  @has_failed = not await keeping.delete_day(row.id, row.rank)
  Window.focus("kept-title")
}
