// The Fix and Load, before and after, at each stop that a change would touch.
import extra/data_table
import ./change { Change }
import ./effect { Shift }
import ./today
import ./words

const columns: List<data_table.Column> = [
  data_table.column("lap", "Lap", has_data: false),
  data_table.column("stop", "Stop", has_data: false),
  data_table.column("correction", "Fix", numeric: true, has_data: false),
  data_table.column("load", "Load", numeric: true, has_data: false),
]

pub view EffectTable(wanted: Change) {
  live shifts = effect.shifts(today.day, wanted)

  live changed = @shifts.count(shift => shift.is_change())

  // One page holds them all, however many there are.
  live query = data_table.Query { page_size: max(@shifts.size, 1) }
  live table = data_table.table(@shifts, shift => "{shift.position}", columns, @query)

  <div class="effect">
    <p role="status">
      if @changed == 0 {
        "No Fix or Load would change."
      } else {
        "The Fix or Load would change at {words.stops(@changed)}."
      }
    </p>
    if @changed > 0 {
      <data_table.Table
        table={@table}
        label="What would change"
        cards={false}
        class="compact-table"
      >
        view cell(shift, field) { <Cell shift={shift} field={field}/> }
      </data_table.Table>
    }
  </div>
}

view Cell(shift: Shift, field: Str) {
  match field {
    "lap" => "{today.day.route.lap_at(shift.position)}"
    "stop" => <span class="name">{today.label_at(shift.position).text()}</span>
    "correction" => <Figure
      before={words.signed(shift.before.correction)}
      after={words.signed(shift.after.correction)}
    />
    else => <Figure before="{shift.before.load}" after="{shift.after.load}"/>
  }
}

view Figure(before: Str, after: Str) {
  if before == after {
    <span class="muted">"still {before}"</span>
  } else {
    <span>"{before} → " <b>{after}</b></span>
  }
}
